// The axes as they're drawn when their crossings can be moved.
import ./axes { Axis }
import ./camera { Camera, Spot }
import ./fraction { Value }
import ./geometry { Edge, along }
import ./paths { moved_to, strokes }
import ./rail { spot_for, stops }

// Where the number of a stop goes, from the stop. The a axis points toward the reader, which
// crowds its stops, so its numbers take each side in turn. So do another's, once it's turned that
// way.
fn number_offset(place: Int, axis: Axis, camera: Camera) -> Spot {
  if axis != :a and camera.share_shown(axis) > 0.8 { return camera.beside(axis) * 20.0 }
  camera.beside(axis) * if place % 2 == 1 { 23.0 } else { -23.0 }
}

pub view Rail(axis: Axis, crossing: Value, camera: Camera) {
  (start, end) = (stops[0].distance, stops[stops.size - 1].distance)

  <g class="rail axis-{axis.name}">
    <path
      class="squeezed"
      d={strokes([Edge { from: along(axis, start), to: along(axis, end) }], camera)}
    />
    <path d={strokes([Edge { from: along(axis, -1.0), to: along(axis, 1.0) }], camera)}/>
    for i, stop in stops key i {
      <g
        class="stop"
        data-crossing={stop.crossing.text()}
        transform={moved_to(spot_for(stop.crossing, axis, camera))}
      >
        <circle r="3.5"/>
        if stop.distance.abs() >= 1.0 and stop.crossing != crossing {
          <text transform={moved_to(number_offset(i, axis, camera))}>{stop.crossing.text()}</text>
        }
      </g>
    }
    <text
      class="name"
      transform={moved_to(camera.project(along(axis, end)) - camera.beside(axis) * 56.0)}
    >
      {axis.name}
    </text>
  </g>
}

pub view Handle(axis: Axis, crossing: Value, camera: Camera) {
  <g class="handle axis-{axis.name}" transform={moved_to(spot_for(crossing, axis, camera))}>
    <circle r="18"/>
    <text class.long={crossing.text().char_count() > 3}>{crossing.text()}</text>
  </g>
}

// A ring that shows where a handle belongs.
pub view Target(axis: Axis, crossing: Value, camera: Camera) {
  <circle
    class="target axis-{axis.name}"
    r="24"
    transform={moved_to(spot_for(crossing, axis, camera))}
  />
}

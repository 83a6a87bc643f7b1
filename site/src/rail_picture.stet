// The axes as they're drawn when their crossings can be moved.
import ./axes { Axis }
import ./camera { Camera }
import ./fraction { Value }
import ./geometry { Edge, along }
import ./paths { moved_to, strokes }
import ./rail { spot_for, stops }

pub view Rail(axis: Axis, crossing: Value, camera: Camera) {
  (start, end) = (stops[0].distance, stops[stops.size - 1].distance)

  <g class="rail axis-{axis.name}">
    <path
      class="squeezed"
      d={strokes([Edge { from: along(axis, start), to: along(axis, end) }], camera)}
    />
    <path d={strokes([Edge { from: along(axis, -1.0), to: along(axis, 1.0) }], camera)}/>
    for i, stop in stops key i {
      <g
        class="stop"
        data-crossing={stop.crossing.text()}
        transform={moved_to(spot_for(stop.crossing, axis, camera))}
      >
        <circle r="3.5"/>
        if stop.distance.abs() >= 1.0 and stop.crossing != crossing {
          <text transform={moved_to(camera.beside(axis) * 20.0)}>{stop.crossing.text()}</text>
        }
      </g>
    }
    <text
      class="name"
      transform={moved_to(camera.project(along(axis, end)) - camera.beside(axis) * 46.0)}
    >
      {axis.name}
    </text>
  </g>
}

pub view Handle(axis: Axis, crossing: Value, camera: Camera) {
  <g class="handle axis-{axis.name}" transform={moved_to(spot_for(crossing, axis, camera))}>
    <circle r="18"/>
    <text class.long={crossing.text().char_count() > 3}>{crossing.text()}</text>
  </g>
}

// A ring that shows where a handle belongs.
pub view Target(axis: Axis, crossing: Value, camera: Camera) {
  <circle
    class="target axis-{axis.name}"
    r="24"
    transform={moved_to(spot_for(crossing, axis, camera))}
  />
}

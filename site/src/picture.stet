// The drawing of the cell, its axes and its plane. The colors are in picture.css.
import vectors { vec2 }
import ./axes { Axis, Triple }
import ./camera { Camera }
import ./fraction { Fraction, Value }
import ./geometry { Edge, Point, along, middle }
import ./paths { moved_to, outline, pair, strokes }
import ./rail_picture { Handle, Rail, Target }
import ./scene { Pose, Scene }

// The parts are drawn from back to front, so that the plane tints what's behind it.
pub view Picture(scene: Scene, pose: Pose) {
  camera = pose.camera

  <defs>
    <radialGradient id="atom" cx="0.35" cy="0.3" r="0.75">
      <stop offset="0" stop-color="#f3f4ff"/>
      <stop offset="1" stop-color="#5560a8"/>
    </radialGradient>
  </defs>
  for i, face in pose.cell.back_faces(camera.angles.eye()) key i {
    <polygon class="face" points={outline(face, camera)}/>
  }
  <Frame pose={pose} is_near={false}/>
  for i, corners in scene.family(pose.cell) key i {
    <polygon class="sibling" points={outline(corners, camera)}/>
  }
  <polygon class="plane" points={outline(pose.section(), camera)}/>
  if scene.rival is some(rival) {
    <polygon class="rival" points={outline(pose.section_across(rival), camera)}/>
  }
  <Frame pose={pose} is_near={true}/>
  match scene.markers {
    :dots(has_labels) => <FixedAxes
      crossings={scene.crossings}
      pose={pose}
      has_labels={has_labels}
    />
    :handles(targets) => <MovableAxes
      crossings={scene.crossings}
      camera={camera}
      targets={targets}
    />
  }
}

view FixedAxes(crossings: Triple<Value>, pose: Pose, has_labels: Bool) {
  for axis in Axis.all {
    <Arrow axis={axis} camera={pose.camera} side={pose.cell.center.dot(along(axis, 1.0))}/>
  }
  <Origin camera={pose.camera}/>
  for axis in Axis.all {
    if crossings.at(axis) is :finite(crossing) {
      <Crossing axis={axis} crossing={crossing} pose={pose} has_label={has_labels}/>
    }
  }
}

view MovableAxes(crossings: Triple<Value>, camera: Camera, targets: Triple<Value>?) {
  for axis in Axis.all {
    <Rail axis={axis} crossing={crossings.at(axis)} camera={camera}/>
  }
  <Origin camera={camera}/>
  for axis in Axis.all {
    if targets is some(places) {
      <Target axis={axis} crossing={places.at(axis)} camera={camera}/>
    }
    <Handle axis={axis} crossing={crossings.at(axis)} camera={camera}/>
  }
}

view Origin(camera: Camera) {
  <g class="origin" transform={moved_to(camera.project(Point.zero()))}>
    <circle r="12"/><text>"O"</text>
  </g>
}

// The cell's edges and atoms that are on one side of the plane.
view Frame(pose: Pose, is_near: Bool) {
  <path class="edges" class.near={is_near} d={strokes(pose.edges_on_side(is_near), pose.camera)}/>
  for i, corner in pose.cell.corners() key i {
    if pose.is_near(corner) == is_near {
      depth = (corner - pose.cell.center).dot(pose.camera.angles.eye())
      <circle
        fill="url(#atom)"
        r={pose.camera.zoom * (0.036 + 0.012 * depth)}
        transform={moved_to(pose.camera.project(corner))}
      />
    }
  }
}

// An axis, which runs through the cell and out on its positive side. `side` is where the middle of
// the cell is along it.
view Arrow(axis: Axis, camera: Camera, side: F64) {
  edge = Edge { from: along(axis, side - 0.5), to: along(axis, side + 0.76) }
  tip = camera.project(edge.to)
  heading = camera.heading(axis)
  across = camera.beside(axis) * 7.0

  <g class="arrow axis-{axis.name}">
    <path d={strokes([edge], camera)}/>
    <polygon points="{pair(tip + heading * 15.0)} {pair(tip + across)} {pair(tip - across)}"/>
    <text transform={moved_to(tip + heading * 32.0)}>{axis.name}</text>
  </g>
}

// A crossing, with beads that divide its edge into halves or thirds to read it by.
view Crossing(axis: Axis, crossing: Fraction, pose: Pose, has_label: Bool) {
  part = F64(crossing.top.clamp(-1, 1)) / F64(crossing.bottom)
  spot = pose.camera.project(along(axis, F64(crossing.top) / F64(crossing.bottom)))

  // The label goes beside the axis, on the side that's away from the plane.
  plane_spot = pose.camera.project(middle(pose.section() + [Point.zero()]))
  beside = pose.camera.beside(axis)
  outward = if beside.dot(spot - plane_spot) < 0.0 { beside * -1.0 } else { beside }

  <g class="axis-{axis.name}">
    for count in 1..crossing.bottom {
      <circle
        class="bead"
        r="5"
        transform={moved_to(pose.camera.project(along(axis, part * F64(count))))}
      />
    }
    <g class="crossing" transform={moved_to(spot)}>
      <circle r="10"/>
      if has_label {
        <g transform={moved_to(outward.times(vec2(50.0, 36.0)))}>
          <rect x="-30" y="-16" width="60" height="32" rx="16"/>
          <text>{Value.finite(crossing).text()}</text>
        </g>
      }
    </g>
  </g>
}

// What the picture shows.
import ./axes { Triple }
import ./camera { Angles, Camera }
import ./fraction { Value, whole }
import ./geometry { Cell, Edge, Point, along, middle, normal_of, point_of }
import ./plane { Plane }

// The picture is a square of this size.
pub const picture_size = 640.0

// How the crossings are shown. Handles sit on rails, and `targets` are the places to drag them to.
pub type Markers = dots(has_labels: Bool) | handles(targets: Triple<Value>?)

pub data Scene {
  crossings: Triple<Value>,
  // The view to start from.
  home: Angles,
  markers: Markers,
  // The normal of a student's wrong plane, to compare with the real one.
  rival: Point? = none,
  shows_family: Bool = false,
}

// The parts of a scene that glide into place. `normal` is zero if there's no plane.
pub data Pose { camera: Camera, cell: Cell, normal: Point }

pub fn Scene.pose(self, angles: Angles) -> Pose {
  cell = Cell.holding(@crossings)
  camera = match @markers {
    // The cell sits a little low, to leave room for the arrow of c.
    :dots(_) => Camera { angles, target: cell.center + along(:c, 0.08), zoom: 280.0 }
    // The origin stays put, so that a rail doesn't move under the pointer.
    :handles(_) => Camera { angles, target: Point.zero(), zoom: 195.0 }
  }

  Pose {
    camera,
    cell,
    normal: Plane.through(@crossings).map(plane => normal_of(plane)) else Point.zero(),
  }
}

// The pose that's `share` of the way to `goal`.
pub fn Pose.toward(self, goal: Pose, share: F64) -> Pose {
  from = @camera.angles.near(goal.camera.angles)
  Pose {
    camera: Camera {
      angles: from + (goal.camera.angles - from) * share,
      target: @camera.target.mix(goal.camera.target, share),
      zoom: @camera.zoom + (goal.camera.zoom - @camera.zoom) * share,
    },
    cell: Cell { center: @cell.center.mix(goal.cell.center, share) },
    normal: @normal.mix(goal.normal, share),
  }
}

// Whether a point is on the plane, or on the eye's side of it.
pub fn Pose.is_near(self, point: Point) -> Bool {
  (point.dot(@normal) - 1.0) * @camera.angles.eye().dot(@normal) >= -0.000001
}

// The pieces of the cell's edges that are on the near side of the plane, or on the far side.
pub fn Pose.edges_on_side(self, is_near: Bool) -> List<Edge> {
  var pieces = List<Edge>()
  for edge in @cell.edges() {
    match edge.cut(@normal, 1.0) {
      some(point) => pieces.extend([Edge { ..edge, to: point }, Edge { ..edge, from: point }])
      none => pieces.push(edge)
    }
  }

  pieces.filter(piece => @is_near(piece.from.mix(piece.to, 0.5)) == is_near)
}

pub fn Pose.section(self) -> List<Point> { @cell.section(@normal, 1.0) }

// The rival is slid to pass through the middle of the real plane, so that the two visibly cross.
pub fn Pose.section_across(self, rival: Point) -> List<Point> {
  if @section().is_empty() { return [] }
  @cell.section(rival, middle(@section()).dot(rival))
}

// The lattice's other planes of the same family, on which hx + ky + lz is a whole number.
pub fn Scene.family(self, cell: Cell) -> List<List<Point>> {
  if not @shows_family { return [] }
  plane = Plane.through(@crossings) else return []
  normal = point_of(plane.indices.map(index => F64(index)))
  most = plane.indices.a.abs() + plane.indices.b.abs() + plane.indices.c.abs()

  var sections = List<List<Point>>()
  for level in -most..=most {
    if whole(level) != plane.multiplier() { sections.push(cell.section(normal, F64(level))) }
  }

  sections.filter(corners => not corners.is_empty())
}

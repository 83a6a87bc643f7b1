// The cell and the planes that cut it, in floats. These are for drawing, and never for marking.
import vectors { Vec3, vec3 }
import ./axes { Axis, Triple }
import ./fraction { Value }
import ./plane { Plane }

// A place in the crystal, in cell edges along a, b and c.
pub type Point = Vec3<F64>

pub data Edge { from: Point, to: Point }

const tolerance = 0.000001

pub fn along(axis: Axis, distance: F64) -> Point {
  match axis {
    :a => vec3(distance, 0.0, 0.0)
    :b => vec3(0.0, distance, 0.0)
    :c => vec3(0.0, 0.0, distance)
  }
}

pub fn point_of(parts: Triple<F64>) -> Point { vec3(parts.a, parts.b, parts.c) }

// The plane is where a point's dot product with this is 1.
pub fn normal_of(plane: Plane) -> Point {
  point_of(plane.crossings.map(it => if it is :finite(x) {
    F64(x.bottom) / F64(x.top)
  } else {
    0.0
  }))
}

pub data Cell { center: Point }

// Eight cells meet at the origin, and this is the one that's on the side of all three crossings.
pub fn Cell.holding(crossings: Triple<Value>) -> Cell {
  Cell { center: point_of(crossings.map(it => if it.is_negative() { -0.5 } else { 0.5 })) }
}

pub fn Cell.corners(self) -> List<Point> {
  sides = [-0.5, 0.5]
  sides.flat_map(x => sides.flat_map(y => sides.map(z => @center + vec3(x, y, z))))
}

pub fn Cell.edges(self) -> List<Edge> {
  Axis.all.flat_map(axis => {
    step = along(axis, 1.0)
    starts = @corners().filter(corner => (corner - @center).dot(step) < 0.0)
    starts.map(from => Edge { from, to: from + step })
  })
}

// The three faces that are on the far side, for someone who's in the direction `eye`.
pub fn Cell.back_faces(self, eye: Point) -> List<List<Point>> {
  Axis.all.map(axis => {
    normal = along(axis, 1.0)
    @section(normal, @center.dot(normal) + if eye.dot(normal) > 0.0 { -0.5 } else { 0.5 })
  })
}

// The corners, in order, of the part of the cell whose dot product with `normal` is `level`.
pub fn Cell.section(self, normal: Point, level: F64) -> List<Point> {
  on_corners = @corners().filter(corner => (corner.dot(normal) - level).abs() <= tolerance)
  points = on_corners + @edges().filter_map(edge => edge.cut(normal, level))
  if points.size < 3 { return [] }

  center = middle(points)
  across = points[0] - center
  up = normal.normalize_or_zero().cross(across)
  points.sorted_by(point => (point - center).dot(up).atan2((point - center).dot(across)))
}

// Where a plane passes between the edge's ends.
pub fn Edge.cut(self, normal: Point, level: F64) -> Point? {
  (start, end) = (@from.dot(normal) - level, @to.dot(normal) - level)
  if min(start, end) >= -tolerance or max(start, end) <= tolerance { return none }
  @from.mix(@to, start / (start - end))
}

pub fn middle(points: [Point]) -> Point {
  var total = Point.zero()
  for point in points { total += point }
  total / F64(points.size)
}

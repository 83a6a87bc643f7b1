// Where the cell is seen from. There's no perspective, so half an edge always looks like half.
import math { pi, tau }
import vectors { Vec2, vec2, vec3 }
import ./axes { Axis }
import ./geometry { Point, along }

// A place in the picture, from its middle, with y pointing down.
pub type Spot = Vec2<F64>

// In radians. The eye is `yaw` round from a toward b, and `pitch` up toward c.
pub data Angles { yaw: F64, pitch: F64 }
pub Angles is vector

// The direction from the cell to the eye.
pub fn Angles.eye(self) -> Point {
  vec3(@pitch.cos() * @yaw.cos(), @pitch.cos() * @yaw.sin(), @pitch.sin())
}

fn Angles.right(self) -> Point { vec3(-@yaw.sin(), @yaw.cos(), 0.0) }

// Turns the cell so that its near side goes right and down. It never goes upside down.
pub fn Angles.turned(self, right: F64, down: F64) -> Angles {
  Angles { yaw: @yaw - right, pitch: (@pitch + down).clamp(-pi / 2.0, pi / 2.0) }
}

// The same view, with whole turns added so that it's the short way round from `other`.
pub fn Angles.near(self, other: Angles) -> Angles {
  Angles { ..self, yaw: @yaw + ((other.yaw - @yaw) / tau).round() * tau }
}

// How much of a plane's area shows, from 0 when it's edge on to 1 when it's face on.
pub fn Angles.openness(self, normal: Point) -> F64 { @eye().dot(normal.normalize_or_zero()).abs() }

// The nearest view in which the plane looks like a line.
pub fn Angles.edge_on(self, normal: Point) -> Angles {
  unit = normal.normalize_or_zero()
  slid = @eye() - unit * @eye().dot(unit)
  eye = if slid.length() < 0.001 { @right() } else { slid }
  Angles { yaw: eye.y.atan2(eye.x), pitch: eye.z.atan2(eye.x.hypot(eye.y)) }.near(self)
}

// The first is the textbook's, with a toward the reader, b to the right and c up.
const usual_views = [
  Angles { yaw: 0.53, pitch: 0.46 },
  Angles { yaw: -0.53, pitch: 0.46 },
  Angles { yaw: 0.4, pitch: 0.7 },
  Angles { yaw: 1.04, pitch: 0.46 },
  Angles { yaw: 2.1, pitch: 0.46 },
  Angles { yaw: -0.9, pitch: 0.6 },
]

const enough_openness = 0.3

// The most familiar view that doesn't show the plane as a sliver.
pub fn Angles.showing(normal: Point) -> Angles {
  usual_views.first_where(angles => angles.openness(normal) >= enough_openness) else usual_views[0]
}

// `target` is drawn in the middle, and a cell edge that faces the eye is `zoom` long.
pub data Camera { angles: Angles, target: Point, zoom: F64 }

pub fn Camera.project(self, point: Point) -> Spot {
  right = @angles.right()
  up = @angles.eye().cross(right)
  vec2((point - @target).dot(right), -(point - @target).dot(up)) * @zoom
}

// How much of an axis's length shows, from 0 when it points at the eye to 1 when it's side on.
pub fn Camera.share_shown(self, axis: Axis) -> F64 {
  @angles.eye().cross(along(axis, 1.0)).length()
}

// The way that an axis points in the picture.
pub fn Camera.heading(self, axis: Axis) -> Spot {
  (@project(along(axis, 1.0)) - @project(Point.zero())).normalize_or_zero()
}

// A quarter turn from its heading.
pub fn Camera.beside(self, axis: Axis) -> Spot { vec2(-@heading(axis).y, @heading(axis).x) }

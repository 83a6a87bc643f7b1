// The places along an axis where a student can put a crossing.
import ./axes { Axis, Triple }
import ./camera { Camera, Spot }
import ./fraction { Value, ratio, whole }
import ./geometry { along }

// `distance` is how far along the axis the stop is drawn, in cell edges.
pub data Stop { crossing: Value, distance: F64 }

// Beyond the cell, the axis is squeezed so that 2, 3 and infinity fit in the picture. 0 is never
// right, but it's a stop so that the mistake of putting a parallel axis there can be made and
// caught.
pub const stops: List<Stop> = [
  Stop { crossing: whole(-3), distance: -1.36 },
  Stop { crossing: whole(-2), distance: -1.2 },
  to_scale(-1, 1),
  to_scale(-2, 3),
  to_scale(-1, 2),
  to_scale(-1, 3),
  to_scale(0, 1),
  to_scale(1, 3),
  to_scale(1, 2),
  to_scale(2, 3),
  to_scale(1, 1),
  Stop { crossing: whole(2), distance: 1.2 },
  Stop { crossing: whole(3), distance: 1.36 },
  Stop { crossing: :infinite, distance: 1.55 },
]

fn to_scale(top: Int, bottom: Int) -> Stop {
  Stop { crossing: ratio(top, bottom), distance: F64(top) / F64(bottom) }
}

// Which of the stops a crossing is at.
pub fn place_of(crossing: Value) -> Int {
  stops.find_where(stop => stop.crossing == crossing) else panic("handles are always at stops")
}

pub fn spot_for(crossing: Value, axis: Axis, camera: Camera) -> Spot {
  camera.project(along(axis, stops[place_of(crossing)].distance))
}

pub fn nearest_crossing(spot: Spot, axis: Axis, camera: Camera) -> Value {
  nearest = stops.min_by(stop => (spot_for(stop.crossing, axis, camera) - spot).length())
  (nearest else panic("there are stops")).crossing
}

// An axis is end on if it's drawn at less than this share of its length. On a screen 340 pixels
// wide, its closest stops are then about 5 pixels apart.
const least_share = 1.0 / 3.0

// The handle that a press at `spot` takes hold of: the nearest, if it's within reach. Of two that
// coincide, that's the one drawn last. There's none near the handle of an axis that's end on, since
// its stops can't be told apart, and it may be covering another.
pub fn handle_near(spot: Spot, reach: F64, crossings: Triple<Value>, camera: Camera) -> Axis? {
  gaps = Axis.all.reversed()
    .map(axis => (axis, (spot_for(crossings.at(axis), axis, camera) - spot).length()))
    .filter(it => it.1 <= reach)
  if gaps.any(it => camera.share_shown(it.0) < least_share) { return none }
  (try gaps.min_by(it => it.1)).0
}

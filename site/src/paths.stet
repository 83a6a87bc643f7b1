// Places and shapes, as SVG's attributes take them.
import ./camera { Camera, Spot }
import ./geometry { Edge, Point }

pub fn pair(spot: Spot) -> Text { "{spot.x.to_fixed(1)},{spot.y.to_fixed(1)}" }

pub fn moved_to(spot: Spot) -> Text { "translate({pair(spot)})" }

pub fn outline(corners: [Point], camera: Camera) -> Text {
  corners.map(corner => pair(camera.project(corner))).join(" ")
}

pub fn strokes(edges: [Edge], camera: Camera) -> Text {
  edges.map(edge => "M{pair(camera.project(edge.from))}L{pair(camera.project(edge.to))}").join("")
}

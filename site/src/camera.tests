import ./bank
import ./geometry { along, normal_of }

test "the usual view has a toward the reader, b to the right and c up" {
  camera = Camera { angles: usual_views[0], target: Point.zero(), zoom: 100.0 }
  (a, b, c) =
    (camera.project(along(:a, 1.0)), camera.project(along(:b, 1.0)), camera.project(along(:c, 1.0)))
  expect a.x < 0.0 and a.y > 0.0
  expect b.x > 80.0
  expect c.x.abs() < 0.001 and c.y < -80.0
}

test "no question starts with its plane edge on, but each can be turned that way" {
  for question in bank.questions(:naming) + bank.questions(:building) {
    normal = normal_of(question.plane)
    expect Angles.showing(normal).openness(normal) >= 0.3
    expect Angles.showing(normal).edge_on(normal).openness(normal) < 0.001
  }
}

test "a plane that faces the eye can be turned edge on too" {
  normal = along(:a, 1.0)
  expect Angles { yaw: 0.0, pitch: 0.0 }.edge_on(normal).openness(normal) < 0.001
}

test "going back to a view doesn't unwind whole turns" {
  spun = usual_views[0].turned(3.0 * tau + 0.1, 9.0)
  expect spun.pitch == pi / 2.0
  expect (usual_views[0].near(spun).yaw - spun.yaw).abs() < 0.11
}

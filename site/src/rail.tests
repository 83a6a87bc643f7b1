import math { pi }
import ./axes { triple }
import ./bank
import ./camera { Angles }
import ./entering { unmoved }
import ./progress { Step }
import ./scene { Scene, picture_size }

expect stops == stops.sorted_by(stop => stop.distance)

test "the rails can reach every answer, and every mistake that's tested" {
  for question in bank.questions(:building) {
    tested = Step.all.filter(step => question.tests(step))
    for answer in tested.map(step => question.answer_with(step.mistake)) + [question.answer()] {
      expect answer.all(crossing => stops.any(stop => stop.crossing == crossing))
    }
  }
}

// The page won't mark the handles until they've moved, so it would refuse such an answer.
test "the handles never start on a right answer" {
  expect bank.questions(:building).all(question => question.mark(unmoved) != :right)
}

// On a screen 340 pixels wide, the picture has 316 of them.
const pixel = picture_size / 316.0

test "in any view, a handle that can be picked up has no other stop within two pixels' reach" {
  set_time_limit(120s)
  crossing = stops[each(0..stops.size)].crossing
  for round in 0..360 by 10 {
    for up in -90..=90 by 10 {
      angles = Angles { yaw: radians(round), pitch: radians(up) }
      scene = Scene {
        crossings: triple(crossing, crossing, crossing),
        home: angles,
        markers: :handles(none),
      }

      camera = scene.pose(angles).camera
      for aimed in Axis.all {
        pressed = spot_for(crossing, aimed, camera)
        axis = handle_near(pressed, 24.0 * pixel, scene.crossings, camera) else continue
        for way in [-2.0, 2.0] {
          moved = spot_for(crossing, axis, camera) + camera.heading(axis) * way * pixel
          expect nearest_crossing(moved, axis, camera) == crossing
        }
      }
    }
  }
}

fn radians(degrees: Int) -> F64 { F64(degrees) * pi / 180.0 }

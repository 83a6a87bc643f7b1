// The picture that goes with a question, as the student works on it.
import ./attempt { Attempt }
import ./axes { Triple, triple }
import ./camera { Angles }
import ./fraction { Value }
import ./geometry { Point, normal_of, point_of }
import ./plane { Plane }
import ./progress { Help }
import ./question { Question }
import ./scene { Scene }

// The picture with no help in it, as on a worksheet.
pub fn unaided_scene(question: Question, placed: Triple<Value>) -> Scene {
  is_naming = question.direction == :naming
  Scene {
    crossings: if is_naming { question.plane.crossings } else { placed },
    home: Angles.showing(normal_of(question.plane)),
    markers: if is_naming { :dots(false) } else { :handles(none) },
  }
}

// The picture in Practice. `help` is for the step of the crossings, whose working is partly in it.
pub fn scene_for(attempt: Attempt, placed: Triple<Value>, help: Help) -> Scene {
  plane = attempt.question.plane
  is_naming = attempt.question.direction == :naming
  Scene {
    ..unaided_scene(attempt.question, if attempt.is_revealed { plane.crossings } else { placed }),
    markers: if is_naming {
      :dots(help == :worked or attempt.is_over())
    } else {
      :handles(if help == :worked { plane.crossings } else { none })
    },
    rival: if is_naming { typed_normal(plane, attempt.latest?.answer) } else { none },
    shows_family: attempt.is_solved(),
  }
}

// The picture of a question's own plane, once a worksheet has been handed in.
pub fn solution_scene(question: Question, answer: Triple<Value>?) -> Scene {
  plane = question.plane
  Scene {
    crossings: plane.crossings,
    home: Angles.showing(normal_of(plane)),
    markers: :dots(true),
    rival: if question.direction == :naming { typed_normal(plane, answer) } else { none },
  }
}

// The tilt that the student's indices describe, if that's not the plane's own.
fn typed_normal(plane: Plane, answer: Triple<Value>?) -> Point? {
  Triple { a: :finite(h), b: :finite(k), c: :finite(l) } = (try answer) else return none
  typed = try point_of(triple(h, k, l).map(it => F64(it.top) / F64(it.bottom))).normalize()
  if typed.cross(normal_of(plane)).length() < 0.001 { none } else { typed }
}

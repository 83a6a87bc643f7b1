// How a question went, as the Record, a worksheet's result and the class all have it.
import json { Json }
import ./marking { Verdict }
import ./mistakes { Mistake }

// A question is unanswered if "Show me" came first, or if a worksheet was handed in without it.
pub type Outcome = right | wrong(List<Mistake>) | unanswered

// Students' browsers have it saved under this word.
pub Outcome is Json { unanswered as "revealed" }

pub fn Outcome.of(verdict: Verdict) -> Outcome {
  match verdict {
    :right => :right
    :wrong(found) => :wrong(found)
  }
}

pub fn Outcome.has(self, mistake: Mistake) -> Bool { self is :wrong(found) and found.has(mistake) }

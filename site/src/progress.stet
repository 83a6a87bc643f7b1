// The steps of the method, and how much help a student gets with each.
import json { Json }
import ./mistakes { Mistake }

// `mistake` is how the step goes wrong.
pub table Step | mistake: Mistake {
  crossings    | :wrong_crossing
  reciprocals  | :skipped_reciprocals
  parallel     | :mishandled_parallel
  signs        | :lost_sign
  fractions    | :uncleared_fractions
}

pub Step is Json

// A step is first worked out for the student, then only hinted at, and then left to them.
pub type Help = worked | hinted | gone

pub const mastery = 4

// How many times in a row a step has been done right.
pub type Streak = Int where 0 <= it <= mastery

table help_at(streak: Streak) -> Help {
  0     => :worked
  1..=3 => :hinted
  else  => :gone
}

pub type Progress { streaks: Map<Step, Streak> = Map() }
pub Progress is Json

pub fn Progress.new() -> Progress {
  claim every step: Step { result.help(step) == :worked }

  Progress {}
}

pub fn Progress.streak(self, step: Step) -> Streak { @streaks.get(step) else 0 }

pub fn Progress.help(self, step: Step) -> Help {
  claim (result == :gone) == (@streak(step) == mastery)
  claim (result == :worked) == (@streak(step) == 0)

  help_at(@streak(step))
}

// Counts a question that was answered right at the first try. `tested` has the steps that can't
// have been got wrong. If the page did some of the working, the student may have copied from it, so
// only the steps that were worked out move on.
pub fn Progress.credit(edit self, tested: [Step], had_working: Bool) {
  claim every step: Step {
    @streak(step)
      == if tested.has(step) {
        (old self).next_streak(step, had_working)
      } else {
        (old self).streak(step)
      }
  }

  // A right answer never sets a student back, and never counts twice.
  claim every step: Step { 0 <= @streak(step) - (old self).streak(step) <= 1 }

  // Nobody loses the last of their help by copying, or for a step that wasn't tested.
  claim every step: Step {
    if @help(step) == :gone and (old self).help(step) != :gone {
      tested.has(step) and not had_working
    }
  }

  before = self
  for step in tested { @streaks[step] = before.next_streak(step, had_working) }
}

fn Progress.next_streak(self, step: Step, had_working: Bool) -> Streak {
  if had_working { max(@streak(step), 1) } else { min(@streak(step) + 1, mastery) }
}

// Brings back the working for each step that went wrong, and leaves the others alone.
pub fn Progress.relapse(edit self, mistakes: [Mistake]) {
  claim every step: Step {
    if mistakes.has(step.mistake) {
      @help(step) == :worked
    } else {
      @streak(step) == (old self).streak(step)
    }
  }

  @streaks.retain((step, _) => not mistakes.has(step.mistake))
}

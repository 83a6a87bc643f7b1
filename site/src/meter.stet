// How near each step is to being mastered.
import ./progress { Progress, Step, mastery }
import ./question { Direction }
import ./words { say }

// `only` is the direction that the student keeps to, if any.
pub view Meter(progress: Progress, only: Direction?) {
  <div class="panel">
    <ul class="meter">
      for step in Step.all {
        streak = progress.streak(step)
        <li class.mastered={streak == mastery}>
          <span class="pips" role="img" aria-label={say(:out_of(streak, mastery))}>
            for pip in 0..mastery { <span class.filled={pip < streak}></span> }
          </span>
          <strong>{say(:step(step))}</strong>
          <small>{say(:help(progress.help(step)))}</small>
        </li>
      }
    </ul>
    if only == :building and progress.streak(:fractions) < mastery {
      <p class="only-naming">{say(:only_naming)}</p>
    }
  </div>
}

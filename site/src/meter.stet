// How near each step is to being mastered.
import ./progress { Progress, Step, mastery }
import ./words { Say, say }

pub view Meter(standing: Progress) {
  <ul class="sheet meter">
    for step in Step.all {
      streak = standing.streak(step)
      <li class.mastered={streak == mastery}>
        <span class="pips" role="img" aria-label={say(:streak(streak, mastery))}>
          for pip in 0..mastery { <span class.filled={pip < streak}></span> }
        </span>
        <strong>{say(:step(step))}</strong>
        <small>{say(:help(standing.help(step)))}</small>
      </li>
    }
  </ul>
}

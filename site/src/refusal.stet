// What's shown for a link that can't be used.
import ./words { Say, say }
import ./worksheet { Fault }

pub view Refusal(title: Say, reason: Say, on.leave) {
  <section class="panel cover">
    <h2>{say(title)}</h2>
    <p role="alert">{say(reason)}</p>
    <button class="primary" on.click={on.leave()}>{say(:to_practice)}</button>
  </section>
}

pub fn reason_for(fault: Fault) -> Say {
  match fault.reason {
    :unaskable => :fault_unaskable(fault.number)
    :parallel_to(earlier) => :fault_parallel(fault.number, earlier)
    :too_many => :fault_too_many(fault.number)
  }
}

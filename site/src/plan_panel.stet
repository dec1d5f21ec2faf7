// What a badge opens: the ordered moves, or the copy that got stuck.
import ./close_button { CloseButton }
import ./cluster { Machine }
import ./outcome { Outcome }
import ./plan_actions { PlanActions }
import ./player { Player }
import ./rehearsal { Subject }
import ./remedy_list { RemedyList }
import ./step_list { StepList }
import ./store
import ./stuck_report { Caveat, StuckReport }

pub view PlanPanel(subject: Subject) {
  live attempt = subject.attempt

  <aside class="panel" aria-labelledby="plan-title" data-verdict={@attempt.verdict()}>
    <header>
      <div>
        <h2 id="plan-title" tabindex="-1">"Draining {subject.name}"</h2>
        <Outcome attempt={@attempt}/>
      </div>
      <CloseButton/>
    </header>
    <div class="panel-body">
      if @attempt.stuck is not none {
        <StuckReport attempt={@attempt}/>
        <Caveat/>
        <RemedyList source={subject.source}/>
      } else if @attempt.moves.is_empty() {
        <EmptyMachine machine={@attempt.machine()}/>
      }
      if not @attempt.moves.is_empty() {
        <h3>
          match @attempt.verdict() {
            :stuck => "How far it got (not a plan)"
            :only_stops => "Stops, in order"
            else => "Moves, in order"
          }
        </h3>
        <Player/>
        <StepList subject={subject}/>
      }
    </div>
    if @attempt.is_offered() { <PlanActions subject={subject}/> }
  </aside>
}

view EmptyMachine(machine: Machine) {
  if machine.is_upgraded {
    <p>"Nothing runs on {machine.name}, and it's already upgraded."</p>
  } else if machine.is_closed {
    <p>"Nothing runs on {machine.name}, so it's ready for its upgrade."</p>
    <p class="muted">
      "While it's closed, no other machine's plan counts on it. Reopen it once it's back."
    </p>
  } else {
    <p>
      "Nothing runs on {machine.name}, but other plans may count on it. Close it before its upgrade."
    </p>
  }

  // One button does both, so that it keeps the focus.
  <button on.click={store.set_closed(machine.name, not machine.is_closed)}>
    if machine.is_closed { "Reopen {machine.name}" } else { "Close {machine.name}" }
  </button>
}

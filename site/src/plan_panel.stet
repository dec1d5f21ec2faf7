// What a badge opens: the ordered moves, or the copy that got stuck.
import icons { Icon }
import ./machine_card { VerdictIcon }
import ./machine_menu { set_closed }
import ./move_list { MoveList, RestartList }
import ./plan_actions { PlanActions }
import ./player { Player }
import ./rehearsal { Subject }
import ./remedy_list { RemedyList }
import ./store
import ./stuck_report { StuckReport }
import ./wording

pub view PlanPanel(subject: Subject) {
  live attempt = subject.attempt

  <aside class="panel" aria-labelledby="plan-title" data-verdict={@attempt.verdict()}>
    <header>
      <div>
        <h2 id="plan-title" tabindex="-1">"Draining {subject.name}"</h2>
        <p class="outcome"><VerdictIcon verdict={@attempt.verdict()}/>{wording.badge(@attempt)}</p>
      </div>
      <button class="ghost icon" aria-label="Close the plan" on.click={rehearsal.close()}>
        <Icon name={icons.x}/>
      </button>
    </header>
    <div class="panel-body">
      if @attempt.stuck is some(stuck) {
        <StuckReport subject={subject} stuck={stuck}/>
        <RemedyList source={subject.source}/>
      } else if @attempt.moves.is_empty() {
        <NothingToMove subject={subject}/>
      }
      if not @attempt.moves.is_empty() {
        <h3>
          if @attempt.stuck is none { "Moves, in order" } else { "How far it got (not a plan)" }
        </h3>
        <Player/>
        <MoveList subject={subject}/>
        <RestartList subject={subject}/>
      }
    </div>
    if @attempt.is_offered() { <PlanActions subject={subject}/> }
  </aside>
}

view NothingToMove(subject: Subject) {
  <p>"Nothing runs on {subject.name}, so it's ready for its upgrade."</p>
  if store.cluster.machines.get(subject.source)?.is_closed == true {
    <p class="muted">
      "While it's closed, no other machine's plan counts on it. Reopen it once it's back."
    </p>
    <button on.click={set_closed(subject.name, false)}>"Reopen {subject.name}"</button>
  }
}

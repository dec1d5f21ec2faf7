// What a badge opens: the ordered moves, or the copy that got stuck.
import icons { Icon }
import ./machine_card { VerdictIcon }
import ./move_list { MoveList }
import ./player { Player }
import ./rehearsal { Subject }
import ./stuck_report { StuckReport }
import ./wording

pub view PlanPanel(subject: Subject) {
  live attempt = subject.attempt

  <aside class="panel" aria-labelledby="plan-title" data-verdict={@attempt.verdict()}>
    <header>
      <div>
        <h2 id="plan-title" tabindex="-1">"Draining {subject.name}"</h2>
        <p class="outcome"><VerdictIcon verdict={@attempt.verdict()}/>{wording.badge(@attempt)}</p>
      </div>
      <button class="ghost icon" aria-label="Close the plan" on.click={rehearsal.close()}>
        <Icon name={icons.x}/>
      </button>
    </header>
    <div class="panel-body">
      if @attempt.stuck is some(stuck) {
        <StuckReport subject={subject} stuck={stuck}/>
      } else if @attempt.moves.is_empty() {
        <p>"Nothing runs on {subject.name}, so there's nothing to move."</p>
      }
      if not @attempt.moves.is_empty() {
        <h3>
          if @attempt.stuck is none { "Moves, in order" } else { "How far it got (not a plan)" }
        </h3>
        <Player/>
        <MoveList subject={subject}/>
      }
    </div>
  </aside>
}

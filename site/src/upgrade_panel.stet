// What "Plan the upgrade" opens: the rounds, and the machines that got none.
import ./plan_actions { UpgradeActions }
import ./plan_panel { CloseButton, Outcome }
import ./rounds { Round }
import ./stuck_report { Caveat, StuckReport }
import ./upgrade { Upgrade }
import ./wording

pub view UpgradePanel(plan: Upgrade) {
  <aside class="panel" aria-labelledby="plan-title">
    <header>
      <h2 id="plan-title" tabindex="-1">{wording.upgrade_heading(plan)}</h2>
      <CloseButton/>
    </header>
    <div class="panel-body">
      if wording.tray_warning(plan) is some(warning) { <p class="alert warning">{warning}</p> }
      if not plan.rounds.is_empty() {
        <ul class="rounds">
          for round in plan.rounds key round.drain.machine().name { <RoundRow round={round}/> }
        </ul>
      }
      if not plan.stuck.is_empty() { <LeftOver plan={plan}/> }
    </div>
    if not plan.rounds.is_empty() { <UpgradeActions plan={plan}/> }
  </aside>
}

view RoundRow(round: Round) {
  <li>
    <div class="round" data-verdict={round.drain.verdict()}>
      <b>{wording.round_title(round)}</b>
      <Outcome attempt={round.drain}/>
    </div>
  </li>
}

view LeftOver(plan: Upgrade) {
  <h3>"No plan found"</h3>
  for attempt in plan.stuck key attempt.machine().name {
    <section class="left-over">
      <h4>{attempt.machine().name}</h4>
      <StuckReport attempt={attempt}/>
    </section>
  }
  <Caveat/>
}

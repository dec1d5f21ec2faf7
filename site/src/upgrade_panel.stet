// What "Plan the upgrade" opens: the rounds, and the machines that got none.
import icons { Icon }
import ./applying
import ./close_button { CloseButton }
import ./outcome { Outcome }
import ./plan_actions { UpgradeActions }
import ./rehearsal
import ./remedy_list { UpgradeRemedyList }
import ./rounds { Round }
import ./step_list { StepList }
import ./store
import ./stuck_report { Caveat, StuckReport }
import ./unbroken { Unbroken }
import ./upgrade { Upgrade }
import ./wording

pub view UpgradePanel(plan: Upgrade) {
  live first = plan.rounds.first().map(round => wording.round_title(round))

  // A round is recorded from the end of its steps, which may be far below the next one.
  task show_the_first_round {
    restart on @first

    Window.scroll("upgrade-body", 0, 0)
  }

  <aside class="panel" aria-labelledby="plan-title">
    <header>
      <h2 id="plan-title" tabindex="-1">{wording.upgrade_heading(plan)}</h2>
      <CloseButton/>
    </header>
    <div id="upgrade-body" class="panel-body">
      if wording.tray_warning(plan) is some(warning) { <p class="alert warning">{warning}</p> }
      if not plan.rounds.is_empty() {
        <ul class="rounds">
          for at, round in plan.rounds key round.drain.machine().name {
            <RoundRow round={round} is_first={at == 0}/>
          }
        </ul>
      }
      if not plan.stuck.is_empty() { <LeftOver plan={plan}/> }
    </div>
    if not plan.rounds.is_empty() { <UpgradeActions plan={plan}/> }
  </aside>
}

view RoundRow(round: Round, is_first: Bool) {
  live is_chosen = rehearsal.subject?.source == round.drain.source

  <li>
    <button
      id="round-{round.drain.source}"
      class="plain round"
      data-verdict={round.drain.verdict()}
      aria-expanded={@is_chosen}
      on.click={rehearsal.toggle_round(round.drain.machine().name)}
    >
      <b><Unbroken text={wording.round_title(round)}/></b>
      " "
      <Outcome attempt={round.drain}/>
    </button>
    if @is_chosen and rehearsal.subject is some(subject) { <StepList subject={subject}/> }
    if is_first { <RecordButton round={round}/> }
  </li>
}

view RecordButton(round: Round) {
  // The next round's button takes this one's place, so a double click would record both.
  <button class="record" on.click={if event.click_count <= 1 { record(round) }}>
    <Icon name={icons.check}/>
    <span><Unbroken text="Record {round.drain.machine().name} as done"/></span>
  </button>
}

fn record(round: Round) {
  store.change_or_explain(it => applying.record(edit it, round))
  Window.focus("plan-title")
}

view LeftOver(plan: Upgrade) {
  <UpgradeRemedyList plan={plan}/>
  <h3>"No plan found"</h3>
  for attempt in plan.stuck key attempt.machine().name {
    <section class="left-over">
      <h4>{attempt.machine().name}</h4>
      <StuckReport attempt={attempt}/>
    </section>
  }
  <Caveat/>
}

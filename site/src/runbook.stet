// Plans in Markdown, to paste into a ticket.
import ./drain { Attempt }
import ./steps { Step, Steps }
import ./upgrade { Upgrade }
import ./wording

pub fn drain_runbook(plan: Attempt) -> Text {
  require plan.is_offered()

  source = plan.machine().name
  "# Draining {source}\n{all_steps(Steps.of(plan), source, "##")}"
}

pub fn upgrade_runbook(plan: Upgrade) -> Text {
  require not plan.rounds.is_empty()

  var text = "# Upgrade plan\n\n{wording.upgrade_heading(plan)}"
  if wording.tray_warning(plan) is some(warning) { text.add("\n\n{warning}") }
  for round in plan.rounds {
    text.add("\n\n## {wording.round_title(round)}\n")
    text.add(all_steps(Steps.of(round.drain, is_round: true), round.drain.machine().name, "###"))
  }

  if plan.stuck.is_empty() { return text }
  text.add("\n\n## No plan found\n")
  for attempt in plan.stuck {
    stuck = attempt.stuck else panic("a machine with a plan got no round")
    text.add("\n- {attempt.machine().name}: {stuck.replica.label()} got stuck")
  }

  "{text}\n\nA plan may still exist."
}

fn all_steps(steps: Steps, source: Str, heading_mark: Str) -> Text {
  leading = numbered_list(steps.leading)
  if steps.restarts.is_empty() { return leading }
  "{leading}\n\n{heading_mark} {wording.restarts_heading(source)}\n{numbered_list(steps.restarts)}"
}

fn numbered_list(steps: [Step]) -> Text {
  var text = ""
  for step in steps {
    text.add("\n{step.number}. {step.title}")
    if step.instruction is some(instruction) { text.add("\n   - {instruction}") }
    for check in step.checks { text.add("\n   - {check.text}") }
  }

  text
}

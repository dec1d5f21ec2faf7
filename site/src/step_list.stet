// A plan's steps in its panel, each with the figures that show it to be safe.
import icons { Icon }
import ./cluster { Services }
import ./rehearsal { Subject }
import ./steps { Step, Steps }
import ./unbroken { Unbroken }
import ./wording

pub view StepList(subject: Subject) {
  live steps = Steps.of(subject.attempt, is_round: subject.is_round)
  live services = subject.attempt.start.services

  <ol class="moves"><Rows steps={@steps.leading} services={@services}/></ol>
  if @steps.restarts.first() is some(first) {
    <h3><Unbroken text={wording.restarts_heading(subject.name)}/></h3>
    <ol start={first.number}><Rows steps={@steps.restarts} services={@services}/></ol>
  }
}

view Rows(steps: [Step], services: Services) {
  for step in steps key step.kind {
    <li data-color={step.replica().map(it => services[it.service].color)}>
      match step.kind {
        :move(_) => <MoveButton step={step}/>
        :upgrade => <div class="step upgrade"><Details step={step}/></div>
        :restart(_) => <div class="step restart"><Details step={step}/></div>
      }
    </li>
  }
}

// Only the moves are rehearsed. They come first, so each one's scene has its number.
view MoveButton(step: Step) {
  <button
    class="plain step move"
    aria-pressed={rehearsal.scene == step.number}
    on.click={rehearsal.show(step.number)}
  >
    <Details step={step}/>
  </button>
}

view Details(step: Step) {
  <b><Unbroken text={step.title}/></b>
  if step.instruction is some(instruction) { <span><Unbroken text={instruction}/></span> }
  for check in step.checks key check.text {
    <small class.warning={check.is_warning}>
      if check.is_warning { <Icon name={icons.triangle_alert}/> }
      <span><Unbroken text={check.text}/></span>
    </small>
  }
}

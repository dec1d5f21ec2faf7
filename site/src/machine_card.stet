// A machine, with its meters, its copies and its badge.
import icons { Icon }
import ./cluster { Machine, Services }
import ./drain { Attempt, Verdict }
import ./meter { Meter }
import ./resources { Resource }
import ./wording

pub view MachineCard(machine: Machine, services: Services, attempt: Attempt, children: view()) {
  <article class="machine" aria-label={machine.name}>
    <header>
      <Icon name={icons.server}/>
      <h3>{machine.name}</h3>
    </header>
    for resource in Resource.all {
      <Meter machine={machine} resource={resource} services={services}/>
    }
    children()
    <button
      class="plain verdict"
      data-verdict={attempt.verdict()}
      aria-label="{machine.name}: {wording.badge(attempt)}"
    >
      <VerdictIcon verdict={attempt.verdict()}/>
      <span>{wording.badge(attempt)}</span>
      <Icon name={icons.chevron_right}/>
    </button>
  </article>
}

pub view VerdictIcon(verdict: Verdict) {
  match verdict {
    :empty => <Icon name={icons.circle_dashed}/>
    :rehoused => <Icon name={icons.circle_check}/>
    :pauses => <Icon name={icons.circle_pause}/>
    :stuck => <Icon name={icons.triangle_alert}/>
  }
}

// A machine, with its meters, its copies and its badge.
import icons { Icon }
import ./cluster { Machine, Replica }
import ./machine_menu { MachineMenu }
import ./meter { Meter }
import ./outcome { VerdictIcon }
import ./rehearsal
import ./resources { Resource }
import ./store
import ./wording

// `held` is the copy that's being dragged, if any.
pub view MachineCard(machine: Machine, held: Replica?, children: view()) {
  position = store.cluster.position_of(machine.name) else return

  <article
    class="machine"
    class.closed={machine.is_closed}
    class.source={rehearsal.subject?.source == position}
    class.target={rehearsal.move?.target() == position}
    class.rehearsing={rehearsal.is_under_way}
    aria-label={machine.name}
  >
    <header>
      <Icon name={icons.server}/>
      <div class="title">
        <h3>{machine.name}</h3>
        if machine.is_upgraded { <span class="badge success">"Upgraded"</span> }
        if machine.is_closed { <span class="badge">"Closed"</span> }
      </div>
      if not rehearsal.is_under_way { <MachineMenu machine={machine}/> }
    </header>
    for resource in Resource.all {
      <Meter
        machine={machine}
        resource={resource}
        services={store.cluster.services}
        moving={rehearsal.move?.replica}
      />
    }
    children()
    // A badge is about the board as it stands, and a round may start from a very different one.
    if not rehearsal.is_round { <Badge name={machine.name} position={position}/> }
    if held is some(replica) and not machine.replicas.has(replica) {
      <Welcome machine={machine} replica={replica}/>
    }
  </article>
}

view Welcome(machine: Machine, replica: Replica) {
  live obstacles = machine.obstacles(replica, store.cluster.services)

  <p class="welcome" class.refused={not @obstacles.is_empty()}>
    if @obstacles.is_empty() { "fits here" } else { {wording.obstacles(@obstacles)} }
  </p>
}

view Badge(name: Str, position: Size) {
  attempt = store.attempts.get(position) else return

  <button
    id="badge-{position}"
    class="plain verdict"
    data-verdict={attempt.verdict()}
    aria-label="{name}: {wording.badge(attempt)}"
    aria-expanded={rehearsal.shows_badge(name)}
    on.click={rehearsal.toggle(name)}
  >
    <VerdictIcon verdict={attempt.verdict()}/>
    <span>{wording.badge(attempt)}</span>
    <Icon name={icons.chevron_right}/>
  </button>
}

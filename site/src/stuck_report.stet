// Says which copy an attempt got stuck on, and why.
import ./drain { Stuck }
import ./rehearsal { Subject }
import ./store
import ./tile { Tile }
import ./wording

pub view StuckReport(subject: Subject, stuck: Stuck) {
  live services = store.cluster.services

  <div class="stuck">
    <Tile replica={stuck.replica} services={@services}/>
    <p>{wording.stuck_reason(stuck, subject.attempt.moves.size, store.cluster)}</p>
  </div>
  if stuck.reason == :nowhere_to_go {
    <dl class="refusals">
      for at, machine in subject.attempt.reached() key machine.name {
        if at == subject.source { continue }
        <dt>{machine.name}</dt>
        <dd>{wording.obstacles(machine.obstacles(stuck.replica, @services))}</dd>
      }
    </dl>
  }
  <p class="caveat">
    "A plan may still exist. This page tries one way: the largest copy first, each to the tightest fit."
  </p>
}

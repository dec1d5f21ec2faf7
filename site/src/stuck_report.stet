// Says which copy an attempt got stuck on, and why.
import ./drain { Attempt }
import ./tile { Tile }
import ./wording

pub view StuckReport(attempt: Attempt) {
  live services = attempt.start.services

  stuck = attempt.stuck else return

  <div class="stuck">
    <Tile replica={stuck.replica} services={@services}/>
    <p>{wording.stuck_reason(stuck, attempt.moves.size, attempt.start)}</p>
  </div>
  if stuck.reason == :nowhere_to_go {
    <dl class="refusals">
      for at, machine in attempt.reached() key machine.name {
        if at == attempt.source { continue }
        <dt>{machine.name}</dt>
        <dd>{wording.obstacles(machine.obstacles(stuck.replica, @services))}</dd>
      }
    </dl>
  }
}

pub view Caveat() {
  <p class="caveat">
    "A plan may still exist. This page tries one way: the largest copy first, each to the tightest fit."
  </p>
}

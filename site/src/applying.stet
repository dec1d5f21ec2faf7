// Brings the board to where a badge's plan, or a round of the upgrade, leaves it.
import ./board { Problem }
import ./cluster { Cluster, Machine, Services }
import ./drain { Attempt }
import ./rounds { Round }
import ./safety

// Makes a plan's moves, and closes the machine that they empty.
pub fn carry_out(edit cluster: Cluster, plan: Attempt) fails Problem {
  require plan.is_offered()
  spec before = old cluster
  claim succeeds == (before == plan.start)
  claim identical(cluster.services, before.services)
  claim if fails { identical(cluster, before) }

  // The board becomes what the rehearsal showed, and its check won't refuse that.
  claim if succeeds {
    safety.only_closes(safety.end(plan.start.machines, plan.moves), cluster.machines, plan.source)
  }

  claim if succeeds { safety.is_valid(cluster.machines, cluster.services) }
  claim if succeeds { safety.is_bare(cluster.machines, plan.source) }

  // That check doesn't look at minimums, or at what was running before.
  claim if succeeds {
    safety.keeps_minimums(before.machines, cluster.machines, before.services)
  }

  claim if succeeds {
    safety.loses_only_stopped(before.machines, cluster.machines, plan.moves)
  }

  if cluster != plan.start { fail Problem.out_of_date }
  cluster.machines = plan.reached()
  proof order_of_services_is_ignored(cluster.machines, plan.start.services, cluster.services)
  cluster.machines[plan.source].is_closed = true
}

// Carries out a round, restarts included, and marks its machine.
pub fn record(edit cluster: Cluster, round: Round) fails Problem {
  spec before = old cluster
  claim succeeds == (before == round.drain.start)
  claim if fails { identical(cluster, before) }

  // The board becomes the one that the later rounds were planned on, and its check won't refuse
  // that.
  claim if succeeds { identical(cluster, round.after.cluster) }
  claim if succeeds { safety.is_valid(cluster.machines, cluster.services) }
  claim cluster.services == before.services
  claim safety.run_the_same_replicas(before.machines, cluster.machines)

  if cluster != round.drain.start { fail Problem.out_of_date }
  cluster = round.after.cluster
}

// Two Maps that are `==` may list their entries in different orders.
proof fn order_of_services_is_ignored(machines: [Machine], first: Services, second: Services) {
  require first == second and safety.is_valid(machines, first)
  claim safety.is_valid(machines, second)

  prove safety.hold_real_replicas(machines, second)
  prove every machine in machines { safety.has_room_for(machine, machine.replicas, second) } by {
    sum_same(
      machine.replicas,
      it => safety.memory_of(it, first),
      it => safety.memory_of(it, second),
    )
    sum_same(
      machine.replicas,
      it => safety.processors_of(it, first),
      it => safety.processors_of(it, second),
    )
  }
}

// The changes that someone can make to a cluster. They needn't look at capacity or at the rules,
// since `Board.edited` refuses any result that breaks them.
import ./board { Problem }
import ./cluster {
  Cluster, Color, Machine, Replica, Service, Services, color_count, max_copies, must_stay_apart,
}
import ./drain { Attempt, largest }
import ./resources { Resources }
import ./rounds { Round }
import ./safety

// Another tab may have removed a machine or a service that a form is still open on.
fn locate(cluster: Cluster, machine: Str) -> Size fails Problem {
  cluster.position_of(machine) else fail Problem.unknown(machine)
}

// Adds a machine, or changes the one that was called `old_name`.
pub fn save_machine(edit cluster: Cluster, old_name: Str?, name: Str, capacity: Resources)
    fails Problem {
  claim safety.stops_nothing(old cluster.machines, cluster.machines)
  claim fails
    or any machine in cluster.machines { machine.name == name and machine.capacity == capacity }

  // No other machine changes, and this one keeps its replicas and isn't reopened.
  claim cluster.machines.size >= old cluster.machines.size
    and every at, was in old cluster.machines {
      cluster.machines[at] == was
        or (old_name == was.name and cluster.machines[at] == Machine { ..was, name, capacity })
    }

  former = old_name else return cluster.machines.push(Machine { name, capacity })
  edit machine = cluster.machines[locate(cluster, former)]
  machine.name = name
  machine.capacity = capacity
}

// Adds an empty machine of the same size as this one.
pub fn add_twin(edit cluster: Cluster, name: Str) fails Problem {
  capacity = cluster.machines[locate(cluster, name)].capacity
  cluster.machines.push(Machine { name: unused_name(cluster, "spare"), capacity })
}

pub fn remove_machine(edit cluster: Cluster, name: Str) {
  claim every machine in old cluster.machines {
    cluster.machines.has(machine) == (machine.name != name)
  }

  cluster.machines.retain(machine => machine.name != name)
}

pub fn set_closed(edit cluster: Cluster, name: Str, is_closed: Bool) fails Problem {
  cluster.machines[locate(cluster, name)].is_closed = is_closed
}

pub fn set_upgraded(edit cluster: Cluster, name: Str, is_upgraded: Bool) fails Problem {
  cluster.machines[locate(cluster, name)].is_upgraded = is_upgraded
}

pub fn start_new_upgrade(edit cluster: Cluster) {
  claim identical(cluster.services, old cluster.services)
  claim cluster.machines.size == old cluster.machines.size
    and every at, was in old cluster.machines {
      cluster.machines[at] == Machine { ..was, is_upgraded: false }
    }

  for edit machine in cluster.machines { machine.is_upgraded = false }
}

// Returns the first of "stem-1", "stem-2" and so on that no machine is called.
pub fn unused_name(cluster: Cluster, stem: Str) -> Text {
  var number = 1
  while cluster.position_of("{stem}-{number}") is not none { number += 1 }
  "{stem}-{number}"
}

pub fn least_used_color(cluster: Cluster) -> Color {
  var best: Color = 0
  for color in 1..color_count {
    uses = cluster.services.count((_, it) => it.color == color)
    if uses < cluster.services.count((_, it) => it.color == best) { best = color }
  }

  best
}

// The other services that this one stays apart from, whichever of the two has the rule.
pub fn rivals(cluster: Cluster, name: Str) -> List<Text> {
  require cluster.services.has(name)
  claim every other: Text {
    result.has(other) == safety.are_rivals(name, other, cluster.services)
  }

  cluster.services.keys().filter(it => it != name and must_stay_apart(it, name, cluster.services))
}

// Adds a service, or changes the one that was called `old_name`. Its `apart_from` replaces every
// rule that it was part of, including those that were written on other services.
pub fn save_service(edit cluster: Cluster, old_name: Str?, name: Str, service: Service)
    fails Problem {
  spec before = old cluster
  spec was = old_name else name
  claim succeeds
    == ((old_name == name or not before.services.has(name))
      and (old_name is none or before.services.has(was)))

  // Nothing else changes.
  claim safety.keeps_other_services(was, name, before.services, cluster.services)
  claim safety.keeps_other_replicas(was, name, before.machines, cluster.machines)

  // The service is as it was given, and keeps its replicas.
  claim if succeeds {
    cluster.services.get(name) == service
      and (was == name or not cluster.services.has(was))
      and safety.carries_over(was, name, service.copies, before.machines, cluster.machines)
  }

  // No other service has a rule about it, so a rule that was lifted is really gone.
  claim fails or every other, it in cluster.services {
    other == name or not (it.apart_from.has(was) or it.apart_from.has(name))
  }

  if old_name != name and cluster.services.has(name) { fail Problem.name_taken(name) }
  if old_name is some(former) { rename_service(edit cluster, former, name) }
  forget_rules_about(edit cluster.services, name)
  cluster.services[name] = service
  drop_extra_replicas(edit cluster, name)
}

pub fn remove_service(edit cluster: Cluster, name: Str) {
  spec before = old cluster
  claim safety.keeps_other_services(name, name, before.services, cluster.services)
  claim safety.keeps_other_replicas(name, name, before.machines, cluster.machines)
  claim not cluster.services.has(name) and safety.running(cluster.machines, name) == 0

  cluster.services.retain((other, _) => other != name)
  forget_rules_about(edit cluster.services, name)
  for edit machine in cluster.machines { machine.replicas.retain(it => it.service != name) }
}

fn forget_rules_about(edit services: Services, name: Str) {
  claim services.has(name) == old services.has(name)
  claim safety.keeps_other_services(name, name, old services, services)
  claim every _, service in services { not service.apart_from.has(name) }

  for _, edit service in services { service.apart_from.retain(other => other != name) }
}

fn rename_service(edit cluster: Cluster, from: Str, to: Str) fails Problem {
  if not cluster.services.has(from) { fail Problem.unknown(from) }
  forget_rules_about(edit cluster.services, from)
  cluster.services = with_new_key(cluster.services, from, to)
  rename_replicas(edit cluster.machines, from, to)
}

// The service keeps its place in the list.
fn with_new_key(services: Services, from: Str, to: Str) -> Services {
  claim every name: Text {
    name == from or name == to or result.get(name) == services.get(name)
  }

  claim from == to or not result.has(from)

  var rekeyed = Services()
  for name, service in services {
    rekeyed[if name == from { to } else { name }] = service
  }

  rekeyed
}

fn rename_replicas(edit machines: List<Machine>, from: Str, to: Str) {
  claim safety.keeps_other_replicas(from, to, old machines, machines)
  claim safety.carries_over(from, to, max_copies, old machines, machines)

  for edit machine in machines { machine.replicas = renamed(machine.replicas, from, to) }
}

fn renamed(replicas: [Replica], from: Str, to: Str) -> List<Replica> {
  claim every it: Replica {
    it.service == from or it.service == to or result.has(it) == replicas.has(it)
  }

  claim every it in replicas {
    it.service != from or any kept in result { kept.service == to and kept.number == it.number }
  }

  replicas.map(it => if it.service == from { Replica { ..it, service: to } } else { it })
}

// When a service is cut to fewer copies, the unplaced ones go first. A running replica whose number
// is now too high takes over one of theirs.
fn drop_extra_replicas(edit cluster: Cluster, name: Str) {
  spec before = old cluster
  claim identical(cluster.services, before.services)
  claim safety.keeps_other_replicas(name, name, before.machines, cluster.machines)
  claim if before.services.get(name) is some(service) {
    safety.carries_over(name, name, service.copies, before.machines, cluster.machines)
  }

  copies = cluster.services[name].copies
  var vacant = cluster.unplaced().filter(it => it.service == name).map(it => it.number)
  for edit machine in cluster.machines { cut_to(copies, name, edit machine.replicas, edit vacant) }
}

fn cut_to(copies: Int, name: Str, edit replicas: List<Replica>, edit vacant: List<Int>) {
  claim every it: Replica {
    it.service == name or replicas.has(it) == (old replicas).has(it)
  }

  claim every it in old replicas { it.number > copies or replicas.has(it) }

  for edit replica in replicas {
    if replica.service == name and replica.number > copies {
      replica.number = vacant.pop() else break
    }
  }

  replicas.retain(it => it.service != name or it.number <= copies)
}

pub fn unplace(edit cluster: Cluster, replica: Replica) {
  spec before = old cluster
  claim identical(cluster.services, before.services)
  claim safety.differ_only_in(replica, before.machines, cluster.machines)
  claim every other: Replica {
    safety.times_placed(cluster.machines, other)
      == if other == replica { 0 } else { safety.times_placed(before.machines, other) }
  }

  claim every service: Text {
    safety.running(cluster.machines, service)
      == safety.running(before.machines, service)
        - (if service == replica.service {
          safety.times_placed(before.machines, replica)
        } else {
          0
        })
  }

  for edit machine in cluster.machines { machine.replicas.retain(it => it != replica) }
}

// Puts a replica on a machine, after `index` of the others there.
pub fn place(edit cluster: Cluster, replica: Replica, name: Str, index: Size) fails Problem {
  spec before = old cluster
  claim identical(cluster.services, before.services)
  claim safety.differ_only_in(replica, before.machines, cluster.machines)
  claim safety.adds_nothing_to_closed(before.machines, cluster.machines)
  claim if succeeds { safety.is_on(name, replica, cluster.machines) }
  claim if succeeds {
    every other: Replica {
      safety.times_placed(cluster.machines, other)
        == if other == replica { 1 } else { safety.times_placed(before.machines, other) }
    }
  }

  claim if safety.are_placed_once(before.machines) {
    safety.stops_nothing(before.machines, cluster.machines)
  }

  at = locate(cluster, name)
  is_newcomer = not cluster.machines[at].replicas.has(replica)
  if is_newcomer and cluster.machines[at].is_closed { fail Problem.closed(name) }
  unplace(edit cluster, replica)
  edit replicas = cluster.machines[at].replicas
  replicas.insert(min(index, replicas.size), replica)
}

// Makes a move that the page suggested, which keeps the same rules about minimums and ticks as a
// plan's moves do. Another tab may have changed the board since then.
pub fn shift(edit cluster: Cluster, replica: Replica, from: Str, to: Str) fails Problem {
  spec before = old cluster
  claim safety.differ_only_in(replica, before.machines, cluster.machines)
  claim identical(cluster.services, before.services)
  claim fails or not safety.is_ticked(replica, before.services)
  claim if succeeds {
    safety.is_on(from, replica, before.machines) and safety.is_on(to, replica, cluster.machines)
  }

  claim if safety.are_placed_once(before.machines) {
    safety.stops_nothing(before.machines, cluster.machines)
      and (fails or safety.has_minimum(cluster.machines, replica.service, cluster.services))
  }

  if not cluster.machines[locate(cluster, from)].replicas.has(replica) { fail Problem.out_of_date }
  if replica.stops_with_machine(cluster.services) { fail Problem.out_of_date }
  if cluster.running(replica.service) < cluster.services[replica.service].minimum {
    fail Problem.out_of_date
  }

  place(edit cluster, replica, to, 0)
}

// Places each unplaced replica that fits, largest first, on the machine with the most room.
pub fn place_the_rest(edit cluster: Cluster, leaves_ticked: Bool = false) {
  spec before = old cluster
  claim identical(cluster.services, before.services)
  claim safety.stops_nothing(before.machines, cluster.machines)
  claim safety.are_same_machines(before.machines, cluster.machines)
  claim safety.adds_nothing_to_closed(before.machines, cluster.machines)
  claim if leaves_ticked {
    safety.keeps_ticked_in_place(before.machines, cluster.machines, before.services)
  }

  var waiting = cluster.unplaced()
  while largest(waiting, cluster.services) is some(replica) {
    invariant safety.are_same_machines(before.machines, cluster.machines)
    invariant safety.adds_nothing_to_closed(before.machines, cluster.machines)

    waiting.retain(it => it != replica)
    if leaves_ticked and replica.stops_with_machine(cluster.services) { continue }
    roomiest = cluster.hosts_for(replica).max_by(at => cluster.machines[at].room(cluster.services))
    if roomiest is some(at) { cluster.machines[at].replicas.push(replica) }
  }
}

// Makes a plan's moves, and closes the machine that they empty.
pub fn carry_out(edit cluster: Cluster, plan: Attempt) fails Problem {
  require plan.is_offered()
  spec before = old cluster
  claim succeeds == (before == plan.start)
  claim identical(cluster.services, before.services)
  claim if fails { identical(cluster, before) }

  // The board becomes what the rehearsal showed, and its check won't refuse that.
  claim if succeeds {
    safety.only_closes(safety.end(plan.start.machines, plan.moves), cluster.machines, plan.source)
  }

  claim if succeeds { safety.is_valid(cluster.machines, cluster.services) }
  claim if succeeds { safety.is_bare(cluster.machines, plan.source) }

  // That check doesn't look at minimums, or at what was running before.
  claim if succeeds {
    safety.keeps_minimums(before.machines, cluster.machines, before.services)
  }

  claim if succeeds {
    safety.loses_only_stopped(before.machines, cluster.machines, plan.moves)
  }

  if cluster != plan.start { fail Problem.out_of_date }
  cluster.machines = plan.reached()
  proof order_of_services_is_ignored(cluster.machines, plan.start.services, cluster.services)
  cluster.machines[plan.source].is_closed = true
}

// Carries out a round, restarts included, and marks its machine.
pub fn record(edit cluster: Cluster, round: Round) fails Problem {
  spec before = old cluster
  claim succeeds == (before == round.drain.start)
  claim if fails { identical(cluster, before) }

  // The board becomes the one that the later rounds were planned on, and its check won't refuse
  // that.
  claim if succeeds { identical(cluster, round.after.cluster) }
  claim if succeeds { safety.is_valid(cluster.machines, cluster.services) }
  claim cluster.services == before.services
  claim safety.run_the_same_replicas(before.machines, cluster.machines)

  if cluster != round.drain.start { fail Problem.out_of_date }
  cluster = round.after.cluster
}

// Two Maps that are `==` may list their entries in different orders.
proof fn order_of_services_is_ignored(machines: [Machine], first: Services, second: Services) {
  require first == second and safety.is_valid(machines, first)
  claim safety.is_valid(machines, second)

  prove safety.hold_real_replicas(machines, second)
  prove every machine in machines { safety.has_room_for(machine, machine.replicas, second) } by {
    sum_same(
      machine.replicas,
      it => safety.memory_of(it, first),
      it => safety.memory_of(it, second),
    )
    sum_same(
      machine.replicas,
      it => safety.processors_of(it, first),
      it => safety.processors_of(it, second),
    )
  }
}

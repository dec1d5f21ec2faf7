// A board is a cluster that keeps the rules. Every edit and every file comes in through `Board.of`.
import ./cluster { Cluster, Machine, Replica, Services, must_stay_apart }
import ./resources { Resource }
import ./safety

pub type Board { pub readonly cluster: Cluster }
  claim safety.is_valid(@cluster.machines, @cluster.services)

// Why a cluster, or a change to one, is refused. `excess` is in thousandths.
pub type Problem =
  | over_capacity(machine: Text, resource: Resource, excess: Int)
  | together(machine: Text, first: Replica, second: Replica)
  | closed(machine: Text)
  | minimum_above_copies(service: Text)
  | blank_name
  | name_taken(name: Text)
  | unknown(name: Text)
  | placed_twice(replica: Replica)
  | out_of_date

pub fn Board.of(take cluster: Cluster) -> Board fails Problem {
  // A cluster is refused only if it breaks a rule.
  claim succeeds == safety.is_valid(cluster.machines, cluster.services)
  claim if succeeds { identical(result.cluster, cluster) }
  claim terminates

  check_services(cluster.services)
  check_machine_names(cluster.machines)
  check_numbering(cluster.machines, cluster.services)
  for machine in cluster.machines { check_machine(machine, cluster.services) }
  Board { cluster }
}

// For a cluster that's proved to keep the rules, which saves the time that checking it would take.
pub fn Board.of_valid(take cluster: Cluster) -> Board {
  proved require safety.is_valid(cluster.machines, cluster.services)

  Board { cluster }
}

// Returns the board with a change made to it, or fails if the result would break a rule. So the
// changes themselves needn't look at capacity or at the rules.
pub fn Board.edited(self, change: fn(edit Cluster) fails Problem) -> Board fails Problem {
  var cluster = @cluster
  change(edit cluster)
  Board.of(cluster)
}

fn check_services(services: Services) fails Problem {
  claim succeeds == safety.make_sense(services)

  for name, service in services {
    if name.is_blank() { fail Problem.blank_name }
    if service.minimum > service.copies { fail Problem.minimum_above_copies(name) }
    for other in service.apart_from {
      if not services.has(other) { fail Problem.unknown(other) }
    }
  }
}

fn check_machine_names(machines: [Machine]) fails Problem {
  claim succeeds == safety.have_own_names(machines)

  var seen = Set<Text>()
  for machine in machines {
    if machine.name.is_blank() { fail Problem.blank_name }
    if not seen.add(machine.name) { fail Problem.name_taken(machine.name) }
  }
}

fn check_numbering(machines: [Machine], services: Services) fails Problem {
  claim succeeds
    == (safety.hold_real_replicas(machines, services) and safety.are_placed_once(machines))

  placed = machines.flat_map(machine => machine.replicas)
  proof counts_by_machine(machines)
  var seen = Set<Replica>()
  for at, replica in placed {
    invariant every one: Replica { placed[..at].count(it => it == one) == Int(seen.has(one)) }
    invariant every one in placed[..at] { safety.exists(one, services) }

    service = services.get(replica.service) else fail Problem.unknown(replica.service)
    if not 1 <= replica.number <= service.copies { fail Problem.unknown(replica.label()) }
    prove safety.times_placed(machines, replica) > placed[..at].count(it => it == replica)
    if not seen.add(replica) { fail Problem.placed_twice(replica) }
  }
}

proof fn counts_by_machine(machines: [Machine]) {
  claim every replica: Replica {
    machines.flat_map(machine => machine.replicas).count(it => it == replica)
      == safety.times_placed(machines, replica)
  }
}

fn check_machine(machine: Machine, services: Services) fails Problem {
  claim succeeds == safety.may_hold(machine, machine.replicas, services)

  for replica in machine.replicas {
    if not services.has(replica.service) { fail Problem.unknown(replica.service) }
  }

  check_neighbors(machine, services)
  check_room(machine, :memory, services)
  check_room(machine, :processors, services)
}

fn check_neighbors(machine: Machine, services: Services) fails Problem {
  claim succeeds == safety.may_be_together(machine.replicas, services)

  for at, replica in machine.replicas {
    for earlier in machine.replicas[..at] {
      if must_stay_apart(earlier.service, replica.service, services) {
        fail Problem.together(machine.name, earlier, replica)
      }
    }
  }
}

fn check_room(machine: Machine, resource: Resource, services: Services) fails Problem {
  free = machine.free(resource, services)
  if free < 0 { fail Problem.over_capacity(machine.name, resource, -free) }
}

// A board is saved as its cluster, which is checked again when it's loaded.
pub Board is StandIn {
  fn stand_in(self) -> Cluster { @cluster }

  fn from_stand_in(take cluster: Cluster) -> Board? {
    Board.of(cluster) catch _ { return none }
  }
}

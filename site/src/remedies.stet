// Changes that would turn a failed attempt into a plan. Each is a guess until the planner has been
// run again with it, and only those that work are offered.
import ./board { Board, Problem }
import ./cluster { Cluster, Machine, Replica }
import ./drain { Attempt, attempt_drain }
import ./machine_edits
import ./placing
import ./safety
import ./upgrade { Upgrade, plan_upgrade }

// Each guess costs a whole attempt, which adds up on a large board.
const max_shifts_tried = 12

pub type Remedy =
  | shift(replica: Replica, from: Text, to: Text)
  | place_the_rest
  | reopen(machine: Text)
  | add_twin(machine: Text)
  | allow_pausing

// Pausing is a setting and not a part of the cluster, so the caller sees to that one.
pub fn Remedy.apply(self, edit cluster: Cluster) fails Problem {
  spec before = old cluster

  // No remedy gets its plan by stopping a replica, easing a service's rules or enlarging a machine.
  claim if safety.are_placed_once(before.machines) {
    safety.stops_nothing(before.machines, cluster.machines)
  }

  claim identical(cluster.services, before.services)
  claim safety.keeps_sizes(before.machines, cluster.machines)

  // Every ticked replica stays where it is, on its machine or in the tray.
  claim safety.keeps_ticked_in_place(before.machines, cluster.machines, before.services)

  // A move stops the original, so its service can't be left below its minimum.
  claim if succeeds and safety.are_placed_once(before.machines) and self is :shift(replica, _, _) {
    safety.has_minimum(cluster.machines, replica.service, cluster.services)
  }

  match self {
    :shift(replica, from, to) => placing.shift(edit cluster, replica, from, to)
    :place_the_rest => placing.place_the_rest(edit cluster, leaves_ticked: true)
    :reopen(machine) => machine_edits.set_closed(edit cluster, machine, false)
    :add_twin(machine) => machine_edits.add_twin(edit cluster, machine)
    :allow_pausing => {}
  }
}

pub fn find_remedies(board: Board, source: Size, may_pause: Bool) -> List<Remedy> {
  cluster = board.cluster
  var guesses: List<Remedy> = [:place_the_rest]
  for machine in cluster.machines {
    if machine.is_closed { guesses.push(:reopen(machine.name)) }
  }

  guesses.push(:add_twin(cluster.machines[source].name))
  guesses.push(:allow_pausing)
  var found = guesses.filter(it => it.works(board, source, may_pause))

  var shifts = promising_shifts(cluster, source, attempt_drain(board, source, may_pause))
  shifts.truncate(min(shifts.size, max_shifts_tried))
  if shifts.first_where(it => it.works(board, source, may_pause)) is some(shift) {
    found.insert(0, shift)
  }

  found
}

fn Remedy.works(self, board: Board, source: Size, may_pause: Bool) -> Bool {
  changed = board.edited(it => @apply(edit it)) catch _ { return false }
  attempt_drain(changed, source, may_pause or self == :allow_pausing).stuck is none
}

// The changes after which every waiting machine would get a round. `plan` is the board's own.
pub fn find_upgrade_remedies(board: Board, plan: Upgrade, may_pause: Bool) -> List<Remedy> {
  largest = plan.stuck.min_by(it => it.machine().capacity.largest_first()) else return []
  var guesses: List<Remedy> = [:add_twin(largest.machine().name)]
  if not may_pause { guesses.push(:allow_pausing) }
  guesses.filter(it => it.completes_upgrade(board, may_pause))
}

fn Remedy.completes_upgrade(self, board: Board, may_pause: Bool) -> Bool {
  changed = board.edited(it => @apply(edit it)) catch _ { return false }
  plan_upgrade(changed, may_pause or self == :allow_pausing).stuck.is_empty()
}

// Moves between two other machines that would clear a place for the stuck replica. The smallest
// replicas come first, as the least trouble to move.
fn promising_shifts(cluster: Cluster, source: Size, attempt: Attempt) -> List<Remedy> {
  stuck = attempt.stuck else return []
  reached = attempt.reached()
  var shifts = List<(Int, Remedy)>()
  for from, machine in cluster.machines {
    if from == source { continue }
    for replica in machine.replicas {
      cleared = Machine { ..machine, replicas: reached[from].replicas.filter(it => it != replica) }
      if not cleared.obstacles(stuck.replica, cluster.services).is_empty() { continue }

      // Such a move would be refused, so it shouldn't use up one of the tries.
      if replica.stops_with_machine(cluster.services) { continue }
      if cluster.running(replica.service) < cluster.services[replica.service].minimum { continue }
      hosts = cluster.hosts_for(replica).filter(to => to != from and to != source)
      for to in hosts.sorted_by(at => cluster.machines[at].room(cluster.services)) {
        size = replica.needs(:memory, cluster.services)
        shifts.push((size, :shift(replica, machine.name, cluster.machines[to].name)))
      }
    }
  }

  shifts.sorted_by(((size, _)) => size).map(((_, shift)) => shift)
}

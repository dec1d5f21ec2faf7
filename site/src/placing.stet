// Puts replicas on machines, or takes them off.
import ./board { Problem }
import ./cluster { Cluster, Replica }
import ./drain { largest }
import ./machine_edits { locate }
import ./safety

pub fn unplace(edit cluster: Cluster, replica: Replica) {
  spec before = old cluster
  claim identical(cluster.services, before.services)
  claim safety.differ_only_in(replica, before.machines, cluster.machines)
  claim every other: Replica {
    safety.times_placed(cluster.machines, other)
      == if other == replica { 0 } else { safety.times_placed(before.machines, other) }
  }

  claim every service: Text {
    safety.running(cluster.machines, service)
      == safety.running(before.machines, service)
        - (if service == replica.service {
          safety.times_placed(before.machines, replica)
        } else {
          0
        })
  }

  for edit machine in cluster.machines { machine.replicas.retain(it => it != replica) }
}

// Puts a replica on a machine, after `index` of the others there.
pub fn place(edit cluster: Cluster, replica: Replica, name: Str, index: Size) fails Problem {
  spec before = old cluster
  claim identical(cluster.services, before.services)
  claim safety.differ_only_in(replica, before.machines, cluster.machines)
  claim safety.adds_nothing_to_closed(before.machines, cluster.machines)
  claim if succeeds { safety.is_on(name, replica, cluster.machines) }
  claim if succeeds {
    every other: Replica {
      safety.times_placed(cluster.machines, other)
        == if other == replica { 1 } else { safety.times_placed(before.machines, other) }
    }
  }

  claim if safety.are_placed_once(before.machines) {
    safety.stops_nothing(before.machines, cluster.machines)
  }

  at = locate(cluster, name)
  is_newcomer = not cluster.machines[at].replicas.has(replica)
  if is_newcomer and cluster.machines[at].is_closed { fail Problem.closed(name) }
  unplace(edit cluster, replica)
  edit replicas = cluster.machines[at].replicas
  replicas.insert(min(index, replicas.size), replica)
}

// Makes a move that the page suggested, which keeps the same rules about minimums and ticks as a
// plan's moves do. Another tab may have changed the board since then.
pub fn shift(edit cluster: Cluster, replica: Replica, from: Str, to: Str) fails Problem {
  spec before = old cluster
  claim safety.differ_only_in(replica, before.machines, cluster.machines)
  claim identical(cluster.services, before.services)
  claim fails or not safety.is_ticked(replica, before.services)
  claim if succeeds {
    safety.is_on(from, replica, before.machines) and safety.is_on(to, replica, cluster.machines)
  }

  claim if safety.are_placed_once(before.machines) {
    safety.stops_nothing(before.machines, cluster.machines)
      and (fails or safety.has_minimum(cluster.machines, replica.service, cluster.services))
  }

  if not cluster.machines[locate(cluster, from)].replicas.has(replica) { fail Problem.out_of_date }
  if replica.stops_with_machine(cluster.services) { fail Problem.out_of_date }
  if cluster.running(replica.service) < cluster.services[replica.service].minimum {
    fail Problem.out_of_date
  }

  place(edit cluster, replica, to, 0)
}

// Places each unplaced replica that fits, largest first, on the machine with the most room.
pub fn place_the_rest(edit cluster: Cluster, leaves_ticked: Bool = false) {
  spec before = old cluster
  claim identical(cluster.services, before.services)
  claim safety.stops_nothing(before.machines, cluster.machines)
  claim safety.are_same_machines(before.machines, cluster.machines)
  claim safety.adds_nothing_to_closed(before.machines, cluster.machines)
  claim if leaves_ticked {
    safety.keeps_ticked_in_place(before.machines, cluster.machines, before.services)
  }

  var unplaced = cluster.unplaced()
  while largest(unplaced, cluster.services) is some(replica) {
    invariant safety.are_same_machines(before.machines, cluster.machines)
    invariant safety.adds_nothing_to_closed(before.machines, cluster.machines)

    unplaced.retain(it => it != replica)
    if leaves_ticked and replica.stops_with_machine(cluster.services) { continue }
    roomiest = cluster.hosts_for(replica).max_by(at => cluster.machines[at].room(cluster.services))
    if roomiest is some(at) { cluster.machines[at].replicas.push(replica) }
  }
}

// The changes that someone can make to the machines.
import ./board { Problem }
import ./cluster { Cluster, Machine }
import ./resources { Resources }
import ./safety

// Another tab may have removed a machine that this one still shows.
pub fn locate(cluster: Cluster, machine: Str) -> Size fails Problem {
  cluster.position_of(machine) else fail Problem.unknown(machine)
}

// Adds a machine, or changes the one that was called `old_name`.
pub fn set_machine(edit cluster: Cluster, old_name: Str?, name: Str, capacity: Resources)
    fails Problem {
  claim safety.stops_nothing(old cluster.machines, cluster.machines)
  claim fails
    or any machine in cluster.machines { machine.name == name and machine.capacity == capacity }

  // No other machine changes, and this one keeps its replicas and isn't reopened.
  claim cluster.machines.size >= old cluster.machines.size
    and every at, was in old cluster.machines {
      cluster.machines[at] == was
        or (old_name == was.name and cluster.machines[at] == Machine { ..was, name, capacity })
    }

  former = old_name else return cluster.machines.push(Machine { name, capacity })
  edit machine = cluster.machines[locate(cluster, former)]
  machine.name = name
  machine.capacity = capacity
}

// Adds an empty machine of the same size as this one.
pub fn add_twin(edit cluster: Cluster, name: Str) fails Problem {
  capacity = cluster.machines[locate(cluster, name)].capacity
  cluster.machines.push(Machine { name: cluster.unused_name("spare"), capacity })
}

pub fn remove_machine(edit cluster: Cluster, name: Str) {
  claim every machine in old cluster.machines {
    cluster.machines.has(machine) == (machine.name != name)
  }

  cluster.machines.retain(machine => machine.name != name)
}

pub fn set_closed(edit cluster: Cluster, name: Str, is_closed: Bool) fails Problem {
  cluster.machines[locate(cluster, name)].is_closed = is_closed
}

pub fn set_upgraded(edit cluster: Cluster, name: Str, is_upgraded: Bool) fails Problem {
  cluster.machines[locate(cluster, name)].is_upgraded = is_upgraded
}

pub fn start_new_upgrade(edit cluster: Cluster) {
  claim identical(cluster.services, old cluster.services)
  claim cluster.machines.size == old cluster.machines.size
    and every at, was in old cluster.machines {
      cluster.machines[at] == Machine { ..was, is_upgraded: false }
    }

  for edit machine in cluster.machines { machine.is_upgraded = false }
}

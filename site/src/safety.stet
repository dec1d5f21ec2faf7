// The rules that the page must keep, written for claims to use. None of this runs, and on purpose
// it shares no function with the code that it judges.
import ./cluster { Machine, Replica, Services }

pub spec fn are_known(replicas: [Replica], services: Services) -> Bool {
  every replica in replicas { services.has(replica.service) }
}

pub spec fn memory_of(replica: Replica, services: Services) -> Int {
  if services.get(replica.service) is some(service) { service.needs.memory.units } else { 0 }
}

pub spec fn processors_of(replica: Replica, services: Services) -> Int {
  if services.get(replica.service) is some(service) { service.needs.processors.units } else { 0 }
}

pub spec fn shuns(replica: Replica, other: Replica, services: Services) -> Bool {
  services.get(replica.service) is some(service) and service.apart_from.has(other.service)
}

pub spec fn may_be_together(replicas: [Replica], services: Services) -> Bool {
  every later in 0..replicas.size {
    every earlier in 0..later {
      not shuns(replicas[earlier], replicas[later], services)
        and not shuns(replicas[later], replicas[earlier], services)
    }
  }
}

pub spec fn has_room_for(machine: Machine, replicas: [Replica], services: Services) -> Bool {
  replicas.sum(it => memory_of(it, services)) <= machine.capacity.memory.units
    and replicas.sum(it => processors_of(it, services)) <= machine.capacity.processors.units
}

// Whether these replicas may all be on this machine at once.
pub spec fn may_hold(machine: Machine, replicas: [Replica], services: Services) -> Bool {
  are_known(replicas, services)
    and may_be_together(replicas, services)
    and has_room_for(machine, replicas, services)
}

pub spec fn are_safe(machines: [Machine], services: Services) -> Bool {
  every machine in machines { may_hold(machine, machine.replicas, services) }
}

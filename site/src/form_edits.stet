// What saving a form does. Another tab may have changed the board since the form was `shown`, so
// only what was `typed` differently is saved, and the rest stays as it is `now`.
import ./board { Problem }
import ./cluster { Cluster, Count, Machine, Service }
import ./machine_edits
import ./resources { Resources }
import ./service_edits

// A service as its form has it. `rivals` has every rule with another service, whichever of the two
// it's written on.
pub data ServiceFields {
  name: Text,
  needs: Resources,
  copies: Count,
  minimum: Count,
  is_spread: Bool,
  stops_with_machine: Bool,
  rivals: List<Text>,
}

pub fn ServiceFields.of(cluster: Cluster, name: Str) -> ServiceFields? {
  Service { needs, copies, minimum, apart_from, stops_with_machine, .. } =
    try cluster.services.get(name)
  rivals = cluster.rivals(name)
  is_spread = apart_from.has(name)
  ServiceFields { name, needs, copies, minimum, is_spread, stops_with_machine, rivals }
}

// `shown` is none for a new machine.
pub fn save_machine(edit cluster: Cluster, shown: Machine?, name: Str, typed: Resources)
    fails Problem {
  was = shown else return machine_edits.set_machine(edit cluster, none, name, typed)
  at = machine_edits.locate(cluster, was.name)
  capacity = merged_size(was.capacity, typed, cluster.machines[at].capacity)
  machine_edits.set_machine(edit cluster, was.name, name, capacity)
}

// `shown` is none for a new service.
pub fn save_service(edit cluster: Cluster, shown: ServiceFields?, typed: ServiceFields)
    fails Problem {
  was = shown else return write_service(edit cluster, none, typed)
  now = ServiceFields.of(cluster, was.name) else fail Problem.unknown(was.name)
  fields = merged_service(was, typed, now)

  // Saving moves each rule onto this service, which Undo would count as a change.
  if fields != now { write_service(edit cluster, was.name, fields) }
}

fn write_service(edit cluster: Cluster, old_name: Str?, fields: ServiceFields) fails Problem {
  ServiceFields { name, needs, copies, minimum, is_spread, stops_with_machine, rivals } = fields
  color = if old_name is some(known) {
    cluster.services[known].color
  } else {
    cluster.least_used_color()
  }

  var service = Service { needs, copies, minimum, apart_from: rivals, stops_with_machine, color }
  if is_spread { service.apart_from.push(name) }
  service_edits.set_service(edit cluster, old_name, name, service)
}

fn merged_service(shown: ServiceFields, typed: ServiceFields, now: ServiceFields) -> ServiceFields {
  // A form that's out of date never stops a copy or eases a rule, unless that was typed in it.
  claim if result.copies < now.copies { typed.copies != shown.copies }
  claim if result.minimum < now.minimum { typed.minimum != shown.minimum }
  claim if now.is_spread and not result.is_spread { shown.is_spread and not typed.is_spread }
  claim if result.stops_with_machine != now.stops_with_machine {
    typed.stops_with_machine != shown.stops_with_machine
  }

  claim every name: Text {
    is_touched = typed.rivals.has(name) != shown.rivals.has(name)
    result.rivals.has(name)
      == if is_touched { typed.rivals.has(name) } else { now.rivals.has(name) }
  }

  kept = now.rivals.filter(it => typed.rivals.has(it) or not shown.rivals.has(it))
  added = typed.rivals.filter(it => not shown.rivals.has(it) and not now.rivals.has(it))
  ServiceFields {
    name: typed.name,
    needs: merged_size(shown.needs, typed.needs, now.needs),
    copies: merged(shown.copies, typed.copies, now.copies),
    minimum: merged(shown.minimum, typed.minimum, now.minimum),
    is_spread: merged(shown.is_spread, typed.is_spread, now.is_spread),
    stops_with_machine: merged(
      shown.stops_with_machine, typed.stops_with_machine, now.stops_with_machine,
    ),
    rivals: kept + added,
  }
}

fn merged_size(shown: Resources, typed: Resources, now: Resources) -> Resources {
  Resources {
    memory: merged(shown.memory, typed.memory, now.memory),
    processors: merged(shown.processors, typed.processors, now.processors),
  }
}

fn merged<T: Equal + Copy>(shown: T, typed: T, now: T) -> T {
  if typed == shown { now } else { typed }
}

// The changes that someone can make to the services.
import ./board { Problem }
import ./cluster { Cluster, Machine, Replica, Service, Services, max_copies }
import ./safety

// Adds a service, or changes the one that was called `old_name`. Its `apart_from` replaces every
// rule that it was part of, including those that were written on other services.
pub fn set_service(edit cluster: Cluster, old_name: Str?, name: Str, service: Service)
    fails Problem {
  spec before = old cluster
  spec was = old_name else name
  claim succeeds
    == ((old_name == name or not before.services.has(name))
      and (old_name is none or before.services.has(was)))

  // Nothing else changes.
  claim safety.keeps_other_services(was, name, before.services, cluster.services)
  claim safety.keeps_other_replicas(was, name, before.machines, cluster.machines)

  // The service is as it was given, and keeps its replicas.
  claim if succeeds {
    cluster.services.get(name) == service
      and (was == name or not cluster.services.has(was))
      and safety.carries_over(was, name, service.copies, before.machines, cluster.machines)
  }

  // No other service has a rule about it, so a rule that was lifted is really gone.
  claim fails or every other, it in cluster.services {
    other == name or not (it.apart_from.has(was) or it.apart_from.has(name))
  }

  if old_name != name and cluster.services.has(name) { fail Problem.name_taken(name) }
  if old_name is some(former) { rename_service(edit cluster, former, name) }
  forget_rules_about(edit cluster.services, name)
  cluster.services[name] = service
  drop_extra_replicas(edit cluster, name)
}

pub fn remove_service(edit cluster: Cluster, name: Str) {
  spec before = old cluster
  claim safety.keeps_other_services(name, name, before.services, cluster.services)
  claim safety.keeps_other_replicas(name, name, before.machines, cluster.machines)
  claim not cluster.services.has(name) and safety.running(cluster.machines, name) == 0

  cluster.services.retain((other, _) => other != name)
  forget_rules_about(edit cluster.services, name)
  for edit machine in cluster.machines { machine.replicas.retain(it => it.service != name) }
}

fn forget_rules_about(edit services: Services, name: Str) {
  claim services.has(name) == old services.has(name)
  claim safety.keeps_other_services(name, name, old services, services)
  claim every _, service in services { not service.apart_from.has(name) }

  for _, edit service in services { service.apart_from.retain(other => other != name) }
}

fn rename_service(edit cluster: Cluster, from: Str, to: Str) fails Problem {
  if not cluster.services.has(from) { fail Problem.unknown(from) }
  forget_rules_about(edit cluster.services, from)
  cluster.services = with_new_key(cluster.services, from, to)
  rename_replicas(edit cluster.machines, from, to)
}

// The service keeps its place in the list.
fn with_new_key(services: Services, from: Str, to: Str) -> Services {
  claim every name: Text {
    name == from or name == to or result.get(name) == services.get(name)
  }

  claim from == to or not result.has(from)

  var rekeyed = Services()
  for name, service in services {
    rekeyed[if name == from { to } else { name }] = service
  }

  rekeyed
}

fn rename_replicas(edit machines: List<Machine>, from: Str, to: Str) {
  claim safety.keeps_other_replicas(from, to, old machines, machines)
  claim safety.carries_over(from, to, max_copies, old machines, machines)

  for edit machine in machines { machine.replicas = renamed(machine.replicas, from, to) }
}

fn renamed(replicas: [Replica], from: Str, to: Str) -> List<Replica> {
  claim every it: Replica {
    it.service == from or it.service == to or result.has(it) == replicas.has(it)
  }

  claim every it in replicas {
    it.service != from or any kept in result { kept.service == to and kept.number == it.number }
  }

  replicas.map(it => if it.service == from { Replica { ..it, service: to } } else { it })
}

// When a service is cut to fewer copies, the unplaced ones go first. A running replica whose number
// is now too high takes over one of theirs.
fn drop_extra_replicas(edit cluster: Cluster, name: Str) {
  spec before = old cluster
  claim identical(cluster.services, before.services)
  claim safety.keeps_other_replicas(name, name, before.machines, cluster.machines)
  claim if before.services.get(name) is some(service) {
    safety.carries_over(name, name, service.copies, before.machines, cluster.machines)
  }

  copies = cluster.services[name].copies
  var vacant = cluster.unplaced().filter(it => it.service == name).map(it => it.number)
  for edit machine in cluster.machines { cut_to(copies, name, edit machine.replicas, edit vacant) }
}

fn cut_to(copies: Int, name: Str, edit replicas: List<Replica>, edit vacant: List<Int>) {
  claim every it: Replica {
    it.service == name or replicas.has(it) == (old replicas).has(it)
  }

  claim every it in old replicas { it.number > copies or replicas.has(it) }

  for edit replica in replicas {
    if replica.service == name and replica.number > copies {
      replica.number = vacant.pop() else break
    }
  }

  replicas.retain(it => it.service != name or it.number <= copies)
}

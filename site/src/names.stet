// The page draws any run of white space as one space, so names are kept that way too. Otherwise two
// that read the same could differ. Names are tidied as they come in, and not by the board's check,
// which has to go on accepting the boards that are already saved.
import unicode
import ./board { Problem }
import ./cluster { Cluster, Service, Services }

pub fn tidy(name: Str) -> Text { unicode.words(name).join(" ") }

pub fn tidy_all(edit cluster: Cluster) fails Problem {
  var services = Services()
  for written, service in cluster.services {
    name = tidy(written)
    if services.has(name) { fail Problem.name_taken(name) }
    services[name] = Service { ..service, apart_from: service.apart_from.map(it => tidy(it)) }
  }

  cluster.services = services
  for edit machine in cluster.machines {
    machine.name = tidy(machine.name)
    for edit replica in machine.replicas { replica.service = tidy(replica.service) }
  }
}

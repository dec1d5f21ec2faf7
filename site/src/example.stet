// The board of a first visit. Two of its machines have no plan, and moving one copy mends both.
import ./board { Board }
import ./cluster { Cluster, Count, Machine, Replica, Service }
import ./resources { Amount, Resources }

pub fn example_board() -> Board {
  var cluster = Cluster.empty()
  add_service(edit cluster, "postgres", 24, 4, minimum: 1, apart_from: ["postgres"])
  add_service(edit cluster, "search", 16, 4, minimum: 2, apart_from: ["search", "postgres"])
  add_service(edit cluster, "api", 4, 2, minimum: 4)
  add_service(edit cluster, "worker", 6, 3, minimum: 1)
  add_service(edit cluster, "redis", 8, 1, minimum: 2, apart_from: ["redis"])
  add_service(edit cluster, "gateway", 1, 0.5, minimum: 2, apart_from: ["gateway"])

  add_machine(edit cluster, "alder", 64, 16, ["postgres", "redis", "api", "gateway"])
  add_machine(edit cluster, "birch", 48, 12, ["postgres", "worker", "api"])
  add_machine(edit cluster, "cedar", 32, 12, ["search", "api", "gateway"])
  add_machine(edit cluster, "elm", 32, 12, ["search", "worker", "api"])
  add_machine(edit cluster, "hazel", 32, 12, ["redis", "api", "gateway"])
  add_machine(edit cluster, "maple", 16, 8, ["worker", "api"])
  Board.of(cluster) catch _ { panic("the example breaks a rule") }
}

fn add_service(
  edit cluster: Cluster,
  name: Str,
  memory: Amount,
  processors: Amount,
  minimum: Count = 0,
  apart_from: List<Text> = [],
) {
  (needs, color) = (Resources { memory, processors }, cluster.least_used_color())
  cluster.services[name] = Service { needs, copies: 0, minimum, apart_from, color }
}

// Adds a machine that runs a new copy of each of these services.
fn add_machine(
  edit cluster: Cluster,
  name: Str,
  memory: Amount,
  processors: Amount,
  services: [Str],
) {
  var machine = Machine { name, capacity: Resources { memory, processors } }
  for service in services {
    cluster.services[service].copies += 1
    machine.replicas.push(Replica { service, number: cluster.services[service].copies })
  }

  cluster.machines.push(machine)
}

// Short ways for tests to write a cluster.
import random
import ../board { Board }
import ../cluster { Cluster, Count, Machine, Replica, Service, max_copies }
import ../resources { Amount, Resources }

// Reads a label such as "api #2".
pub fn replica(label: Str) -> Replica {
  (name, some(number)) = label.cut_text(" #") else panic("the label has no number")
  Replica { service: name, number: number.to_int() else panic("the label has no number") }
}

pub fn machine(name: Str, memory: Amount, processors: Amount, labels: [Str] = []) -> Machine {
  Machine { name, capacity: Resources { memory, processors }, replicas: labels.map(replica) }
}

// A name as long as a cloud gives its machines.
pub fn cloud_name(number: Int) -> Text {
  "gke-production-europe-west4-default-pool-8f3a2c1d-x7k{number}"
}

pub fn service(
  name: Str,
  memory: Amount,
  processors: Amount,
  copies: Count = 1,
  minimum: Count = 0,
  apart_from: List<Text> = [],
  is_ticked: Bool = false,
) -> (Text, Service) {
  needs = Resources { memory, processors }
  (name, Service { needs, copies, minimum, apart_from, stops_with_machine: is_ticked })
}

pub fn cluster_of(services: List<(Text, Service)>, machines: List<Machine>) -> Cluster {
  Cluster { services: Map.of_pairs(services), machines }
}

// Draining oak has to pause db #1 and batch #1. With less than 10 GiB on pine, web #1 then sticks.
pub fn crowded_pair(pine_memory: Amount = 12) -> Cluster {
  services = [
    service("db", 8, 2, copies: 2, minimum: 1, apart_from: ["db"]),
    service("batch", 6, 1),
    service("web", 2, 1, minimum: 1),
  ]
  cluster_of(services, [
    machine("oak", 16, 8, ["db #1", "batch #1", "web #1"]),
    machine("pine", pine_memory, 4, ["db #2"]),
  ])
}

// The ticket's board A. Either machine can be drained only by pausing its db.
pub fn db_pair() -> Cluster {
  services = [
    service("db", 8, 2, copies: 2, minimum: 1, apart_from: ["db"]),
    service("web", 2, 1, minimum: 1),
  ]
  cluster_of(services, [
    machine("oak", 16, 8, ["db #1", "web #1"]),
    machine("pine", 12, 4, ["db #2"]),
  ])
}

// A log agent runs on both machines, and has nowhere else to go.
pub fn agent_pair(is_ticked: Bool = true) -> Cluster {
  services = [
    service("logs", 3, 0.5, copies: 2, minimum: 1, apart_from: ["logs"], is_ticked: is_ticked),
    service("web", 2, 1, minimum: 1),
  ]
  cluster_of(services, [
    machine("oak", 16, 8, ["logs #1", "web #1"]),
    machine("pine", 8, 4, ["logs #2"]),
  ])
}

// Only pine can be drained. Its web #1 goes to oak, and leaves pine still too small for db #1.
pub fn lopsided_pair() -> Cluster {
  cluster_of(
    [service("db", 12, 2, minimum: 1), service("web", 2, 1, minimum: 1)],
    [machine("oak", 16, 8, ["db #1"]), machine("pine", 8, 4, ["web #1"])],
  )
}

// Draining oak sends its one copy to pine, which is empty and open.
pub fn roomy_pair() -> Cluster {
  cluster_of(
    [service("web", 2, 1, minimum: 1)],
    [machine("oak", 16, 8, ["web #1"]), machine("pine", 12, 4)],
  )
}

// The one copy on oak fits on either of the others, and more tightly on pine.
pub fn roomy_trio() -> Cluster {
  cluster_of(
    [service("web", 2, 1, minimum: 1)],
    [machine("oak", 16, 8, ["web #1"]), machine("pine", 4, 4), machine("elm", 8, 4)],
  )
}

// These are more than a window can show at once. Each runs one copy.
pub fn twelve_machines() -> Cluster {
  cluster_of(
    [service("web", 1, 0.25, copies: 12, minimum: 1)],
    List.filled_by(12, i => machine("n{i}", 16, 8, ["web #{i + 1}"])),
  )
}

// A line for each machine, such as "a: api #1, db #1".
pub fn placement(machines: [Machine]) -> List<Text> {
  machines.map(it => "{it.name}: {it.replicas.map(one => one.label()).join(", ")}")
}

// A generated board. Its sizes are small and its services few, so that ties, exact fits and clashes
// are common. A Pick chooses from a list, going round it if need be.
pub type Small = Int where 1 <= it <= 4
pub type Pick = Int where 0 <= it <= 12
pub type Picks = List<Pick> where it.size <= 16

// How many more copies are running than have to.
pub type Spare = Int where -3 <= it <= 12

pub data ServiceSketch {
  memory: Small,
  processors: Small,
  spare: Spare,
  unplaced: Pick,
  apart_from: [Pick?; 2],
}

pub data MachineSketch { memory: Small, processors: Small, state: Small, services: Picks }

pub type ServiceSketches = List<ServiceSketch> where 1 <= it.size <= 8
pub type MachineSketches = List<MachineSketch> where it.size <= 12

// `upgraded` has the positions of the machines that are marked, and `ticked` those of the services.
pub data Sketch {
  services: ServiceSketches,
  machines: MachineSketches,
  upgraded: Picks = [],
  ticked: Picks = [],
}

// Places each of the sketch's copies that the rules allow.
pub fn Sketch.board(self) -> Board {
  var cluster = Cluster.empty()
  for at, it in @services {
    needs = Resources {
      memory: Amount.units(it.memory * 500),
      processors: Amount.units(it.processors * 100),
    }

    apart_from = it.apart_from.filter_map(pick => @service_name(try pick))
    cluster.services["s{at}"] = Service {
      needs,
      copies: max_copies,
      minimum: 0,
      apart_from,
      stops_with_machine: @ticked.has(at),
    }
  }

  for at, it in @machines {
    // The largest machines hold many copies, and the smallest one or two.
    (memory, processors) = (1000 << it.memory, 200 << it.processors)
    var filled = machine("m{at}", Amount.units(memory), Amount.units(processors))
    for pick in it.services {
      name = @service_name(pick)
      number = cluster.running(name) + filled.replicas.count(one => one.service == name) + 1
      next = Replica { service: name, number }
      if filled.obstacles(next, cluster.services).is_empty() { filled.replicas.push(next) }
    }

    (is_closed, is_upgraded) = (it.state == 4, @upgraded.has(at))
    cluster.machines.push(Machine { ..filled, is_closed, is_upgraded })
  }

  for at, it in @services {
    running = cluster.running("s{at}")
    edit counted = cluster.services["s{at}"]
    counted.minimum = max(running - it.spare, 0)
    counted.copies = max(running + it.unplaced, counted.minimum)
  }

  Board.of(cluster)
}

fn Sketch.service_name(self, pick: Pick) -> Text { "s{pick % @services.size}" }

// A test's parameters lean toward short lists. This spreads its sketches over all the sizes.
pub fn Sketch.from_seed(seed: Int) -> Sketch {
  var dice = random.new(seed)
  services = List.filled_by(1 + dice.below(8), _ => ServiceSketch {
    memory: 1 + dice.below(4),
    processors: 1 + dice.below(4),
    spare: dice.below(12) - 1,
    unplaced: dice.below(4),
    apart_from: [rare_pick(edit dice), rare_pick(edit dice)],
  })

  machines = List.filled_by(dice.below(13), _ => MachineSketch {
    memory: 1 + dice.below(4),
    processors: 1 + dice.below(4),
    state: 1 + dice.below(4),
    services: List.filled_by(dice.below(17), _ => dice.below(13)),
  })

  Sketch { services, machines }
}

// The same, partway through an upgrade.
pub fn Sketch.marked_from_seed(seed: Int) -> Sketch {
  var dice = random.new(seed + 1)
  Sketch { ..Sketch.from_seed(seed), upgraded: List.filled_by(dice.below(9), _ => dice.below(13)) }
}

// The same again, with some services ticked.
pub fn Sketch.ticked_from_seed(seed: Int) -> Sketch {
  var dice = random.new(seed + 2)
  sketch = Sketch.marked_from_seed(seed)
  Sketch {
    ..sketch,
    ticked: List.filled_by(1 + dice.below(3), _ => dice.below(sketch.services.size)),
  }
}

fn rare_pick(edit dice: random.Rng) -> Pick? {
  if dice.below(6) == 0 { dice.below(13) } else { none }
}

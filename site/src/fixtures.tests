// Short ways for tests to write a cluster.
import ./board { Board }
import ./cluster { Cluster, Count, Machine, Replica, Service }
import ./resources { Amount, Resources }

// Reads a label such as "api #2".
pub fn replica(label: Str) -> Replica {
  (name, some(number)) = label.cut_text(" #") else panic("the label has no number")
  Replica { service: name, number: number.to_int() else panic("the label has no number") }
}

pub fn machine(name: Str, memory: Amount, processors: Amount, labels: [Str] = []) -> Machine {
  Machine { name, capacity: Resources { memory, processors }, replicas: labels.map(replica) }
}

pub fn service(
  name: Str,
  memory: Amount,
  processors: Amount,
  copies: Count = 1,
  minimum: Count = 0,
  apart_from: List<Text> = [],
) -> (Text, Service) {
  (name, Service { needs: Resources { memory, processors }, copies, minimum, apart_from })
}

pub fn cluster_of(services: List<(Text, Service)>, machines: List<Machine>) -> Cluster {
  Cluster { services: Map.of_pairs(services), machines }
}

// A line for each machine, such as "a: api #1, db #1".
pub fn placement(machines: [Machine]) -> List<Text> {
  machines.map(it => "{it.name}: {it.replicas.map(one => one.label()).join(", ")}")
}

// A generated board. Its sizes are small and its services few, so that ties, exact fits and clashes
// are common.
pub type Small = Int where 1 <= it <= 4
pub type Pick = Int where 0 <= it < 4
pub data ServiceSketch { memory: Small, processors: Small, minimum: Pick, apart_from: Pick? }
pub data MachineSketch { memory: Small, processors: Small, state: Pick, services: [Pick; 3] }
pub data Sketch { services: [ServiceSketch; 4], machines: [MachineSketch; 4] }

// Places each of the sketch's copies that the rules allow.
pub fn Sketch.board(self) -> Board {
  var cluster = Cluster.empty()
  for at, it in @services {
    needs = Resources {
      memory: Amount.units(it.memory * 500),
      processors: Amount.units(it.processors * 100),
    }

    apart_from: List<Text> = if it.apart_from is some(other) { ["s{other}"] } else { [] }
    cluster.services["s{at}"] = Service { needs, copies: 12, minimum: it.minimum, apart_from }
  }

  for at, it in @machines {
    empty = machine("m{at}", Amount.units(it.memory * 2000), Amount.units(it.processors * 400))
    cluster.machines.push(Machine { ..empty, is_closed: it.state == 3 })
    for pick in it.services {
      cluster.machines[at].replicas.push(Replica {
        service: "s{pick}",
        number: cluster.running("s{pick}") + 1,
      })

      _ = Board.of(cluster) catch _ { _ = cluster.machines[at].replicas.pop() }
    }
  }

  Board.of(cluster)
}

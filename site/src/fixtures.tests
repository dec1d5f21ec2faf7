// Short ways for tests to write a cluster.
import ./cluster { Cluster, Count, Machine, Replica, Service }
import ./resources { Amount, Resources }

// Reads a label such as "api #2".
pub fn replica(label: Str) -> Replica {
  (name, some(number)) = label.cut_text(" #") else panic("the label has no number")
  Replica { service: name, number: number.to_int() else panic("the label has no number") }
}

pub fn machine(name: Str, memory: Amount, processors: Amount, labels: [Str] = []) -> Machine {
  Machine { name, capacity: Resources { memory, processors }, replicas: labels.map(replica) }
}

pub fn service(
  name: Str,
  memory: Amount,
  processors: Amount,
  copies: Count = 1,
  minimum: Count = 0,
  apart_from: List<Text> = [],
) -> (Text, Service) {
  (name, Service { needs: Resources { memory, processors }, copies, minimum, apart_from })
}

pub fn cluster_of(services: List<(Text, Service)>, machines: List<Machine>) -> Cluster {
  Cluster { services: Map.of_pairs(services), machines }
}

// A line for each machine, such as "a: api #1, db #1".
pub fn placement(machines: [Machine]) -> List<Text> {
  machines.map(it => "{it.name}: {it.replicas.map(one => one.label()).join(", ")}")
}

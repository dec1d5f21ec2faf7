// Short ways for tests to write a cluster.
import ../board { Board }
import ../cluster { Cluster, Count, Machine, Replica, Service, max_copies }
import ../resources { Amount, Resources }

// Reads a label such as "api #2".
pub fn replica(label: Str) -> Replica {
  (name, some(number)) = label.cut_text(" #") else panic("the label has no number")
  Replica { service: name, number: number.to_int() else panic("the label has no number") }
}

pub fn machine(name: Str, memory: Amount, processors: Amount, labels: [Str] = []) -> Machine {
  Machine { name, capacity: Resources { memory, processors }, replicas: labels.map(replica) }
}

// A name as long as a cloud gives its machines.
pub fn cloud_name(number: Int) -> Text {
  "gke-production-europe-west4-default-pool-8f3a2c1d-x7k{number}"
}

pub fn service(
  name: Str,
  memory: Amount,
  processors: Amount,
  copies: Count = 1,
  minimum: Count = 0,
  apart_from: List<Text> = [],
  is_ticked: Bool = false,
) -> (Text, Service) {
  needs = Resources { memory, processors }
  (name, Service { needs, copies, minimum, apart_from, stops_with_machine: is_ticked })
}

pub fn cluster_of(services: List<(Text, Service)>, machines: List<Machine>) -> Cluster {
  Cluster { services: Map.of_pairs(services), machines }
}

// Draining oak has to pause db #1 and batch #1. With less than 10 GiB on pine, web #1 then sticks.
pub fn crowded_pair(pine_memory: Amount = 12) -> Cluster {
  services = [
    service("db", 8, 2, copies: 2, minimum: 1, apart_from: ["db"]),
    service("batch", 6, 1),
    service("web", 2, 1, minimum: 1),
  ]
  cluster_of(services, [
    machine("oak", 16, 8, ["db #1", "batch #1", "web #1"]),
    machine("pine", pine_memory, 4, ["db #2"]),
  ])
}

// Either machine can be drained only by pausing its db.
pub fn db_pair() -> Cluster {
  services = [
    service("db", 8, 2, copies: 2, minimum: 1, apart_from: ["db"]),
    service("web", 2, 1, minimum: 1),
  ]
  cluster_of(services, [
    machine("oak", 16, 8, ["db #1", "web #1"]),
    machine("pine", 12, 4, ["db #2"]),
  ])
}

// A log agent runs on both machines, and has nowhere else to go.
pub fn agent_pair(is_ticked: Bool = true) -> Cluster {
  services = [
    service("logs", 3, 0.5, copies: 2, minimum: 1, apart_from: ["logs"], is_ticked: is_ticked),
    service("web", 2, 1, minimum: 1),
  ]
  cluster_of(services, [
    machine("oak", 16, 8, ["logs #1", "web #1"]),
    machine("pine", 8, 4, ["logs #2"]),
  ])
}

// Only pine can be drained. Its web #1 goes to oak, and leaves pine still too small for db #1.
pub fn lopsided_pair() -> Cluster {
  cluster_of(
    [service("db", 12, 2, minimum: 1), service("web", 2, 1, minimum: 1)],
    [machine("oak", 16, 8, ["db #1"]), machine("pine", 8, 4, ["web #1"])],
  )
}

// Draining oak sends its one copy to pine, which is empty and open.
pub fn roomy_pair() -> Cluster {
  cluster_of(
    [service("web", 2, 1, minimum: 1)],
    [machine("oak", 16, 8, ["web #1"]), machine("pine", 12, 4)],
  )
}

// The one copy on oak fits on either of the others, and more tightly on pine.
pub fn roomy_trio() -> Cluster {
  cluster_of(
    [service("web", 2, 1, minimum: 1)],
    [machine("oak", 16, 8, ["web #1"]), machine("pine", 4, 4), machine("elm", 8, 4)],
  )
}

// Two copies of api and one of db are in the tray.
pub fn half_placed_board() -> Board {
  Board.of(
    cluster_of(
      [service("api", 2, 1, copies: 4), service("db", 6, 1, copies: 2, apart_from: ["db", "api"])],
      [
        machine("a", 6, 4, ["api #4", "api #1"]),
        machine("b", 16, 4, ["db #2"]),
        machine("c", 8, 4),
      ],
    )
  )
}

// These are more than a window can show at once. Each runs one copy.
pub fn twelve_machines() -> Cluster {
  cluster_of(
    [service("web", 1, 0.25, copies: 12, minimum: 1)],
    List.filled_by(12, i => machine("n{i}", 16, 8, ["web #{i + 1}"])),
  )
}

// A line for each machine, such as "a: api #1, db #1".
pub fn placement(machines: [Machine]) -> List<Text> {
  machines.map(it => "{it.name}: {it.replicas.map(one => one.label()).join(", ")}")
}

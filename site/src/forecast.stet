// Foresees how each machine's drain would end, from running totals and without making its moves.
// Every round compares all the waiting machines, and attempts for them all would freeze a large
// board for many seconds. A forecast only ranks the machines. Their steps come from the planner.
import ./cluster { Cluster, Machine }

// `spare` is how many more replicas are running than have to. `is_barred` says, for each machine,
// whether it runs something that the service must stay apart from.
data Demand { memory: Int, processors: Int, spare: Int, is_ticked: Bool, is_barred: List<Bool> }

// The room that's left on the open machine at this position.
data Gap { at: Size, is_upgraded: Bool, memory: Int, processors: Int }

// For each machine, this is how many replicas its drain would pause, or none if it would get stuck.
pub fn forecast_pauses(cluster: Cluster, may_pause: Bool) -> List<Int?> {
  demands = demands_of(cluster)
  var gaps = List<Gap>()
  for at, machine in cluster.machines {
    if machine.is_closed { continue }
    (memory, processors) = machine.room(cluster.services)
    gaps.push(Gap { at, is_upgraded: machine.is_upgraded, memory, processors })
  }

  List.filled_by(
    cluster.machines.size,
    source => pauses(
      cluster.machines[source],
      gaps.filter(it => it.at != source),
      demands,
      may_pause,
    ),
  )
}

fn demands_of(cluster: Cluster) -> Map<Text, Demand> {
  var demands = Map<Text, Demand>()
  var homes = Map<Text, List<Size>>()
  for name, service in cluster.services {
    homes[name] = []
    demands[name] = Demand {
      memory: service.needs.memory.units,
      processors: service.needs.processors.units,
      spare: -service.minimum,
      is_ticked: service.stops_with_machine,
      is_barred: List.filled(cluster.machines.size, false),
    }
  }

  for at, machine in cluster.machines {
    for replica in machine.replicas {
      homes[replica.service].push(at)
      demands[replica.service].spare += 1
    }
  }

  for name, service in cluster.services {
    for rival in service.apart_from {
      for at in homes[rival] { demands[name].is_barred[at] = true }
      for at in homes[name] { demands[rival].is_barred[at] = true }
    }
  }

  demands
}

// The source's replicas already share a machine, so moving one never bars another from following.
// A ticked replica takes no room elsewhere, so it makes no difference when its turn comes.
fn pauses(
  source: Machine,
  take gaps: List<Gap>,
  demands: Map<Text, Demand>,
  may_pause: Bool,
) -> Int? {
  largest_first = source.replicas.sorted_by(it => {
    demand = demands[it.service]
    (-demand.memory, -demand.processors, it.service[..])
  })

  var stopped = Map<Text, Int>(), paused = 0
  for replica in largest_first {
    demand = demands[replica.service]
    if demand.spare < 0 { return none }
    if not demand.is_ticked and tightest_gap(gaps, demand) is some(best) {
      gaps[best].memory -= demand.memory
      gaps[best].processors -= demand.processors
    } else {
      edit count = stopped.get_or_insert(replica.service, 0)
      count += 1
      if not (may_pause or demand.is_ticked) or count > demand.spare { return none }
      if not demand.is_ticked { paused += 1 }
    }
  }

  paused
}

fn tightest_gap(gaps: [Gap], demand: Demand) -> Size? {
  var best: Size? = none
  for i, gap in gaps {
    fits = demand.memory <= gap.memory and demand.processors <= gap.processors
    if not fits or demand.is_barred[gap.at] { continue }
    if best is some(other) and not gap.is_better_than(gaps[other]) { continue }
    best = i
  }

  best
}

fn Gap.is_better_than(self, other: Gap) -> Bool {
  if @is_upgraded != other.is_upgraded { return @is_upgraded }
  (@memory, @processors) < (other.memory, other.processors)
}

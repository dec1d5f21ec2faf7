// Generated boards. Their sizes are small and their services few, so that ties, exact fits and
// clashes are common.
import random
import ../board { Board }
import ../cluster { Cluster, Machine, Replica, Service, max_copies }
import ../resources { Amount, Resources }
import ./fixtures { machine }

pub type Small = Int where 1 <= it <= 4

// A Pick chooses from a list, going round it if need be.
pub type Pick = Int where 0 <= it <= 12
pub type Picks = List<Pick> where it.size <= 16

// How many more copies are running than have to.
pub type Spare = Int where -3 <= it <= 12

pub data ServiceSketch {
  memory: Small,
  processors: Small,
  spare: Spare,
  unplaced: Pick,
  apart_from: [Pick?; 2],
}

pub data MachineSketch { memory: Small, processors: Small, state: Small, services: Picks }

pub type ServiceSketches = List<ServiceSketch> where 1 <= it.size <= 8
pub type MachineSketches = List<MachineSketch> where it.size <= 12

// `upgraded` has the positions of the machines that are marked, and `ticked` those of the services.
pub data Sketch {
  services: ServiceSketches,
  machines: MachineSketches,
  upgraded: Picks = [],
  ticked: Picks = [],
}

// Places each of the sketch's copies that the rules allow.
pub fn Sketch.board(self) -> Board {
  var cluster = Cluster.empty()
  for at, it in @services {
    needs = Resources {
      memory: Amount.units(it.memory * 500),
      processors: Amount.units(it.processors * 100),
    }

    apart_from = it.apart_from.filter_map(pick => @service_name(try pick))
    cluster.services["s{at}"] = Service {
      needs,
      copies: max_copies,
      minimum: 0,
      apart_from,
      stops_with_machine: @ticked.has(at),
    }
  }

  for at, it in @machines {
    // The largest machines hold many copies, and the smallest one or two.
    (memory, processors) = (1000 << it.memory, 200 << it.processors)
    var filled = machine("m{at}", Amount.units(memory), Amount.units(processors))
    for pick in it.services {
      name = @service_name(pick)
      number = cluster.running(name) + filled.replicas.count(one => one.service == name) + 1
      next = Replica { service: name, number }
      if filled.obstacles(next, cluster.services).is_empty() { filled.replicas.push(next) }
    }

    (is_closed, is_upgraded) = (it.state == 4, @upgraded.has(at))
    cluster.machines.push(Machine { ..filled, is_closed, is_upgraded })
  }

  for at, it in @services {
    running = cluster.running("s{at}")
    edit counted = cluster.services["s{at}"]
    counted.minimum = max(running - it.spare, 0)
    counted.copies = max(running + it.unplaced, counted.minimum)
  }

  Board.of(cluster)
}

fn Sketch.service_name(self, pick: Pick) -> Text { "s{pick % @services.size}" }

// A marked board is partway through an upgrade. A ticked one is too, and has some ticked services.
pub type Variety = plain | marked | ticked

// A test's parameters lean toward short lists. This spreads its boards over all the sizes.
pub fn seeded_board(seed: Int, variety: Variety) -> Board {
  var sketch = plain_sketch(seed)
  if variety is :marked | :ticked {
    var dice = random.new(seed + 1)
    sketch.upgraded = List.filled_by(dice.below(9), _ => dice.below(13))
  }

  if variety is :ticked {
    var dice = random.new(seed + 2)
    sketch.ticked = List.filled_by(1 + dice.below(3), _ => dice.below(sketch.services.size))
  }

  sketch.board()
}

fn plain_sketch(seed: Int) -> Sketch {
  var dice = random.new(seed)
  services = List.filled_by(1 + dice.below(8), _ => ServiceSketch {
    memory: 1 + dice.below(4),
    processors: 1 + dice.below(4),
    spare: dice.below(12) - 1,
    unplaced: dice.below(4),
    apart_from: [rare_pick(edit dice), rare_pick(edit dice)],
  })

  machines = List.filled_by(dice.below(13), _ => MachineSketch {
    memory: 1 + dice.below(4),
    processors: 1 + dice.below(4),
    state: 1 + dice.below(4),
    services: List.filled_by(dice.below(17), _ => dice.below(13)),
  })

  Sketch { services, machines }
}

fn rare_pick(edit dice: random.Rng) -> Pick? {
  if dice.below(6) == 0 { dice.below(13) } else { none }
}

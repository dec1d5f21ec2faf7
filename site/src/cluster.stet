// Machines, services, and where each copy of a service runs. The code calls a copy a replica, since
// `copy` is one of Stet's own words.
import json { Json }
import ./resources { Resource, Resources }
import ./safety

// The page draws every copy, so a slip of the keyboard mustn't ask for millions.
pub const max_copies = 500

pub const color_count = 10

pub type Count = Int where 0 <= it <= max_copies, "must be a whole number from 0 to 500"
pub type Color = Int where 0 <= it < color_count

// `apart_from` names the services that this one never shares a machine with. Its own name there
// means that its copies don't share one with each other. A service that `stops_with_machine` is
// called ticked, after its form's checkbox.
pub data Service is Json {
  needs: Resources,
  copies: Count,
  minimum: Count,
  apart_from: List<Text> = [],
  stops_with_machine: Bool = false,
  color: Color = 0,
}

pub type Services = Map<Text, Service>

// A service's replicas are numbered from 1 to its `copies`.
pub data Replica is Json { service: Text, number: Int }

// A machine that's closed keeps the replicas that it has, and takes no new ones. One that isn't
// upgraded is waiting.
pub data Machine is Json {
  name: Text,
  capacity: Resources,
  is_closed: Bool = false,
  is_upgraded: Bool = false,
  replicas: List<Replica> = [],
}

pub data Cluster is Json { services: Services, machines: List<Machine> }

// Why a machine can't take a replica. `short` says by how many thousandths.
pub type Obstacle = closed | short(Resource, Int) | apart_from(Replica)

pub fn Replica.label(self) -> Text { "{@service} #{@number}" }

pub fn Replica.needs(self, resource: Resource, services: Services) -> Int {
  services[@service].needs.thousandths(resource)
}

pub fn Replica.stops_with_machine(self, services: Services) -> Bool {
  services[@service].stops_with_machine
}

// A rule binds both services, whichever of them it's written on.
pub fn must_stay_apart(a: Str, b: Str, services: Services) -> Bool {
  services[a].apart_from.has(b) or services[b].apart_from.has(a)
}

pub fn Machine.used(self, resource: Resource, services: Services) -> Int {
  claim if resource == :memory {
    result == @replicas.sum(it => safety.memory_of(it, services))
  }

  claim if resource == :processors {
    result == @replicas.sum(it => safety.processors_of(it, services))
  }

  @replicas.sum(replica => replica.needs(resource, services))
}

pub fn Machine.free(self, resource: Resource, services: Services) -> Int {
  @capacity.thousandths(resource) - @used(resource, services)
}

// Orders machines from the fullest to the emptiest.
pub fn Machine.room(self, services: Services) -> (Int, Int) {
  claim result == safety.room_on(self, services)

  (@free(:memory, services), @free(:processors, services))
}

// Everything that stops `replica` from starting here. If there's nothing, it may.
pub inline fn Machine.obstacles(self, replica: Replica, services: Services) -> List<Obstacle> {
  claim if safety.may_hold(self, @replicas, services) {
    result.is_empty() == safety.may_start_on(self, replica, services)
  }

  var found = List<Obstacle>()
  if @is_closed { found.push(:closed) }
  if @replicas.first_where(it => must_stay_apart(it.service, replica.service, services))
      is some(rival) {
    found.push(:apart_from(rival))
  }

  for resource in Resource.all {
    lack = replica.needs(resource, services) - @free(resource, services)
    if lack > 0 { found.push(:short(resource, lack)) }
  }

  found
}

pub fn Cluster.empty() -> Cluster { Cluster { services: Map(), machines: [] } }

pub fn Cluster.position_of(self, machine: Str) -> Size? {
  @machines.find_where(it => it.name == machine)
}

// The positions of the machines on which `replica` may start.
pub inline fn Cluster.hosts_for(self, replica: Replica) -> List<Size> {
  claim every at in result { at < @machines.size and not @machines[at].is_closed }
  claim if safety.are_safe(@machines, @services) {
    every at in 0..@machines.size {
      result.has(at) == safety.may_start_on(@machines[at], replica, @services)
    }
  }

  var hosts = List<Size>()
  for at, machine in @machines {
    if machine.obstacles(replica, @services).is_empty() { hosts.push(at) }
  }

  hosts
}

pub fn Cluster.running(self, service: Str) -> Int {
  @machines.sum(machine => machine.replicas.count(replica => replica.service == service))
}

// The replicas that are on no machine. They're worked out, and not stored, so none can be mislaid.
pub fn Cluster.unplaced(self) -> List<Replica> {
  claim every replica: Replica {
    result.has(replica) == safety.is_unplaced(replica, @machines, @services)
  }

  placed = Set.of(@machines.flat_map(machine => machine.replicas))
  var missing = List<Replica>()
  for name, service in @services {
    invariant every it: Replica {
      missing.has(it)
        == (safety.exists(it, @services) and not _rest.has(it.service) and not placed.has(it))
    }

    missing.append(missing_from(placed, name, service.copies))
  }

  missing
}

fn missing_from(placed: Set<Replica>, name: Str, copies: Count) -> List<Replica> {
  claim every it: Replica {
    result.has(it) == (it.service == name and 1 <= it.number <= copies and not placed.has(it))
  }

  var missing = List<Replica>()
  for number in 1..=copies {
    replica = Replica { service: name, number }
    if not placed.has(replica) { missing.push(replica) }
  }

  missing
}

// Returns the first of "stem-1", "stem-2" and so on that no machine is called.
pub fn Cluster.unused_name(self, stem: Str) -> Text {
  var number = 1
  while @position_of("{stem}-{number}") is not none { number += 1 }
  "{stem}-{number}"
}

pub fn Cluster.least_used_color(self) -> Color {
  var best: Color = 0
  for color in 1..color_count {
    uses = @services.count((_, it) => it.color == color)
    if uses < @services.count((_, it) => it.color == best) { best = color }
  }

  best
}

// The other services that this one stays apart from, whichever of the two has the rule.
pub fn Cluster.rivals(self, name: Str) -> List<Text> {
  require @services.has(name)
  claim every other: Text {
    result.has(other) == safety.are_rivals(name, other, @services)
  }

  @services.keys().filter(it => it != name and must_stay_apart(it, name, @services))
}

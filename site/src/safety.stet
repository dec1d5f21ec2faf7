// The rules that the page must keep, written for claims to use. None of this runs, and on purpose
// it shares no function with the code that it judges. Each section builds on those above it.
import ./board { Board }
import ./cluster { Machine, Replica, Services }
import ./drain { Stuck, Verdict }
import ./moves { Move }
import ./restarts { Restart }
import ./rounds { Round }

// ## Replicas and their services

pub spec fn are_known(replicas: [Replica], services: Services) -> Bool {
  every replica in replicas { services.has(replica.service) }
}

pub spec fn exists(replica: Replica, services: Services) -> Bool {
  services.get(replica.service) is some(service) and 1 <= replica.number <= service.copies
}

pub spec fn memory_of(replica: Replica, services: Services) -> Int {
  if services.get(replica.service) is some(service) { service.needs.memory.units } else { 0 }
}

pub spec fn processors_of(replica: Replica, services: Services) -> Int {
  if services.get(replica.service) is some(service) { service.needs.processors.units } else { 0 }
}

pub spec fn is_ticked(replica: Replica, services: Services) -> Bool {
  services.get(replica.service) is some(service) and service.stops_with_machine
}

pub spec fn shuns(replica: Replica, other: Replica, services: Services) -> Bool {
  services.get(replica.service) is some(service) and service.apart_from.has(other.service)
}

pub spec fn are_rivals(first: Str, second: Str, services: Services) -> Bool {
  first != second
    and services.get(first) is some(one)
    and services.get(second) is some(other)
    and (one.apart_from.has(second) or other.apart_from.has(first))
}

// ## What's running, and where

pub spec fn running(machines: [Machine], service: Str) -> Int {
  machines.sum(machine => machine.replicas.count(replica => replica.service == service))
}

// How many times the machines list this very replica.
pub spec fn times_placed(machines: [Machine], replica: Replica) -> Int {
  machines.sum(machine => machine.replicas.count(it => it == replica))
}

pub spec fn is_on(name: Str, replica: Replica, machines: [Machine]) -> Bool {
  any machine in machines { machine.name == name and machine.replicas.has(replica) }
}

pub spec fn is_unplaced(replica: Replica, machines: [Machine], services: Services) -> Bool {
  exists(replica, services) and every machine in machines { not machine.replicas.has(replica) }
}

pub spec fn is_bare(machines: [Machine], at: Int) -> Bool {
  0 <= at < machines.size and machines[at].replicas.is_empty()
}

pub spec fn has_minimum(machines: [Machine], name: Str, services: Services) -> Bool {
  services.get(name) is some(service) and running(machines, name) >= service.minimum
}

pub spec fn can_spare(machines: [Machine], name: Str, services: Services) -> Bool {
  services.get(name) is some(service) and running(machines, name) > service.minimum
}

// ## A valid board

pub spec fn make_sense(services: Services) -> Bool {
  every name, service in services {
    not name.is_blank()
      and service.minimum <= service.copies
      and every other in service.apart_from { services.has(other) }
  }
}

pub spec fn have_own_names(machines: [Machine]) -> Bool {
  every later in 0..machines.size {
    not machines[later].name.is_blank()
      and every earlier in 0..later { machines[earlier].name != machines[later].name }
  }
}

pub spec fn hold_real_replicas(machines: [Machine], services: Services) -> Bool {
  every machine in machines {
    every replica in machine.replicas { exists(replica, services) }
  }
}

// Without this, a replica that's listed twice would count twice toward its service's minimum.
pub spec fn are_placed_once(machines: [Machine]) -> Bool {
  every replica: Replica { times_placed(machines, replica) <= 1 }
}

pub spec fn may_be_together(replicas: [Replica], services: Services) -> Bool {
  every later in 0..replicas.size {
    every earlier in 0..later {
      not shuns(replicas[earlier], replicas[later], services)
        and not shuns(replicas[later], replicas[earlier], services)
    }
  }
}

pub spec fn has_room_for(machine: Machine, replicas: [Replica], services: Services) -> Bool {
  replicas.sum(it => memory_of(it, services)) <= machine.capacity.memory.units
    and replicas.sum(it => processors_of(it, services)) <= machine.capacity.processors.units
}

// Whether these replicas may all be on this machine at once.
pub spec fn may_hold(machine: Machine, replicas: [Replica], services: Services) -> Bool {
  are_known(replicas, services)
    and may_be_together(replicas, services)
    and has_room_for(machine, replicas, services)
}

pub spec fn are_safe(machines: [Machine], services: Services) -> Bool {
  every machine in machines { may_hold(machine, machine.replicas, services) }
}

// All that's asked of a board.
pub spec fn is_valid(machines: [Machine], services: Services) -> Bool {
  make_sense(services)
    and have_own_names(machines)
    and hold_real_replicas(machines, services)
    and are_placed_once(machines)
    and are_safe(machines, services)
}

// ## What a change leaves alone

spec fn is_same_machine(a: Machine, b: Machine) -> Bool {
  a.name == b.name
    and a.capacity == b.capacity
    and a.is_closed == b.is_closed
    and a.is_upgraded == b.is_upgraded
}

pub spec fn are_same_machines(before: [Machine], after: [Machine]) -> Bool {
  after.size == before.size and every at, machine in before { is_same_machine(machine, after[at]) }
}

pub spec fn are_placed_alike(before: [Machine], after: [Machine]) -> Bool {
  after.size == before.size
    and every at, machine in before { after[at].replicas == machine.replicas }
}

pub spec fn run_the_same_replicas(before: [Machine], after: [Machine]) -> Bool {
  every replica: Replica {
    times_placed(after, replica) == times_placed(before, replica)
  }
}

// Every replica that was running still is, and so no service has fewer.
pub spec fn stops_nothing(before: [Machine], after: [Machine]) -> Bool {
  (every replica: Replica {
    times_placed(after, replica) >= times_placed(before, replica)
  }) and every service: Text { running(after, service) >= running(before, service) }
}

pub spec fn keeps_minimums(start: [Machine], later: [Machine], services: Services) -> Bool {
  every name, service in services {
    running(later, name) >= min(service.minimum, running(start, name))
  }
}

// ## Which replica leaves next, and where it goes

pub spec fn is_largest(replica: Replica, replicas: [Replica], services: Services) -> Bool {
  replicas.has(replica) and every other in replicas {
    (memory_of(other, services), processors_of(other, services))
      <= (memory_of(replica, services), processors_of(replica, services))
  }
}

// The unticked replicas leave first, and then the ticked ones. In each group the largest goes
// first.
pub spec fn is_next(replica: Replica, replicas: [Replica], services: Services) -> Bool {
  replicas.has(replica) and every other in replicas {
    if is_ticked(other, services) == is_ticked(replica, services) {
      (memory_of(other, services), processors_of(other, services))
        <= (memory_of(replica, services), processors_of(replica, services))
    } else {
      is_ticked(other, services)
    }
  }
}

pub spec fn may_start_on(machine: Machine, replica: Replica, services: Services) -> Bool {
  not machine.is_closed and may_hold(machine, machine.replicas + [replica], services)
}

pub spec fn may_move_to(
  machines: [Machine],
  source: Int,
  target: Int,
  replica: Replica,
  services: Services,
) -> Bool {
  0 <= target < machines.size
    and target != source
    and may_start_on(machines[target], replica, services)
}

pub spec fn has_nowhere_to_go(
  machines: [Machine],
  source: Int,
  replica: Replica,
  services: Services,
) -> Bool {
  every target in 0..machines.size { not may_move_to(machines, source, target, replica, services) }
}

// The memory that's free, and then the processors.
pub spec fn room_on(machine: Machine, services: Services) -> (Int, Int) {
  (
    machine.capacity.memory.units - machine.replicas.sum(it => memory_of(it, services)),
    machine.capacity.processors.units - machine.replicas.sum(it => processors_of(it, services)),
  )
}

// The target is upgraded if any machine that could take the replica is, and none of those with the
// same mark has less room.
pub spec fn is_tightest_fit(
  machines: [Machine],
  source: Int,
  target: Int,
  replica: Replica,
  services: Services,
) -> Bool {
  may_move_to(machines, source, target, replica, services) and every other in 0..machines.size {
    if may_move_to(machines, source, other, replica, services) {
      if machines[other].is_upgraded == machines[target].is_upgraded {
        room_on(machines[target], services) <= room_on(machines[other], services)
      } else {
        machines[target].is_upgraded
      }
    }
  }
}

// ## An attempt's moves

// During a move, the target has gained the replica and the source still has it. Afterward the
// source has lost it. Nothing else changes.
pub spec fn starts_then_stops(before: [Machine], source: Int, move: Move) -> Bool {
  (if move.kind is :transfer(target) { target < before.size and target != source } else { true })
    and move.during.size == before.size
    and move.after.size == before.size
    and every at in 0..before.size {
      (first, middle, last) = (before[at], move.during[at], move.after[at])
      is_same_machine(first, middle)
        and is_same_machine(first, last)
        and if at == source {
          middle.replicas == first.replicas and any i in 0..first.replicas.size {
            first.replicas[i] == move.replica and last.replicas == first.replicas.without(i)
          }
        } else if move.kind is :transfer(target) and target == at {
          not first.is_closed
            and middle.replicas == first.replicas + [move.replica]
            and last == middle
        } else {
          middle == first and last == first
        }
    }
}

pub spec fn is_safe_move(before: [Machine], source: Int, move: Move, services: Services) -> Bool {
  0 <= source < before.size
    and is_next(move.replica, before[source].replicas, services)
    and starts_then_stops(before, source, move)
    and are_safe(move.during, services)
    and are_safe(move.after, services)
    and has_minimum(move.after, move.replica.service, services)
    and match move.kind {
      :transfer(target) => not is_ticked(move.replica, services)
        and is_tightest_fit(before, source, target, move.replica, services)
      :pause => not is_ticked(move.replica, services)
        and has_nowhere_to_go(before, source, move.replica, services)
      :stop => is_ticked(move.replica, services)
    }
}

// The machines once the first `count` moves have been made.
pub spec fn reached(start: [Machine], moves: [Move], count: Int) -> [Machine] {
  if moves.get(count - 1) is some(last) { last.after } else { start }
}

pub spec fn end(start: [Machine], moves: [Move]) -> [Machine] { reached(start, moves, moves.size) }

pub spec fn are_safe_moves(
  start: [Machine],
  source: Int,
  moves: [Move],
  services: Services,
) -> Bool {
  every i in 0..moves.size {
    is_safe_move(reached(start, moves, i), source, moves[i], services)
  }
}

// Every replica is still running, unless one of the moves says that it stops. None has appeared.
pub spec fn loses_only_stopped(start: [Machine], later: [Machine], moves: [Move]) -> Bool {
  every replica: Replica {
    times_placed(later, replica)
      == times_placed(start, replica)
        - moves.count(move => move.kind is not :transfer(_) and move.replica == replica)
  }
}

pub spec fn leave_by_moves(start: [Machine], later: [Machine], source: Int, moves: [Move]) -> Bool {
  0 <= source < min(start.size, later.size) and every replica in start[source].replicas {
    later[source].replicas.has(replica) or any move in moves { move.replica == replica }
  }
}

// ## How an attempt ends

spec fn is_stuck(machines: [Machine], source: Int, stuck: Stuck, services: Services) -> Bool {
  0 <= source < machines.size
    and is_next(stuck.replica, machines[source].replicas, services)
    and match stuck.reason {
      :nowhere_to_go => not is_ticked(stuck.replica, services)
        and has_nowhere_to_go(machines, source, stuck.replica, services)
      :at_minimum => is_ticked(stuck.replica, services)
        and not can_spare(machines, stuck.replica.service, services)
      :below_minimum => not has_minimum(machines, stuck.replica.service, services)
    }
}

pub spec fn ends_as(stuck: Stuck?, machines: [Machine], source: Int, services: Services) -> Bool {
  match stuck {
    some(it) => is_stuck(machines, source, it, services)
    none => is_bare(machines, source)
  }
}

pub spec fn is_paused(
  replica: Replica,
  before: [Machine],
  after: [Machine],
  services: Services,
) -> Bool {
  not is_ticked(replica, services) and times_placed(after, replica) < times_placed(before, replica)
}

spec fn has_only_ticked(machines: [Machine], at: Int, services: Services) -> Bool {
  0 <= at < machines.size
    and every replica in machines[at].replicas { is_ticked(replica, services) }
}

// This goes by what became of the machines, and not by what the attempt says of itself.
pub spec fn true_verdict(
  before: [Machine],
  after: [Machine],
  source: Int,
  services: Services,
) -> Verdict {
  if not is_bare(after, source) { return :stuck }
  if is_bare(before, source) { return :empty }
  if any replica: Replica { is_paused(replica, before, after, services) } { return :pauses }
  if has_only_ticked(before, source, services) { :only_stops } else { :rehoused }
}

// ## Restarts and rounds

// The machines once the first `count` restarts have been made.
pub spec fn restarted(drained: [Machine], restarts: [Restart], count: Int) -> [Machine] {
  if restarts.get(count - 1) is some(last) { last.after } else { drained }
}

// The source gains the replica, and nothing else changes.
pub spec fn only_starts(before: [Machine], source: Int, restart: Restart) -> Bool {
  are_same_machines(before, restart.after) and every at, machine in before {
    if at == source {
      restart.after[at].replicas == machine.replicas + [restart.replica]
    } else {
      restart.after[at].replicas == machine.replicas
    }
  }
}

// The source is upgraded and open. No other machine is marked or reopened, and none is resized.
pub spec fn only_upgrades(before: [Machine], after: [Machine], source: Int) -> Bool {
  after.size == before.size and every at, machine in before {
    after[at].name == machine.name
      and after[at].capacity == machine.capacity
      and after[at].is_upgraded == (machine.is_upgraded or at == source)
      and after[at].is_closed == (machine.is_closed and at != source)
  }
}

// The board once the first `count` rounds are over.
pub spec fn board_after(start: Board, rounds: [Round], count: Int) -> Board {
  if rounds.get(count - 1) is some(last) { last.after } else { start }
}

// ## Placing replicas, and applying a plan or a suggestion

// Every other replica is on the machine that it was on.
pub spec fn differ_only_in(replica: Replica, before: [Machine], after: [Machine]) -> Bool {
  are_same_machines(before, after) and every at, machine in before {
    every other: Replica {
      other == replica or after[at].replicas.has(other) == machine.replicas.has(other)
    }
  }
}

pub spec fn adds_nothing_to_closed(before: [Machine], after: [Machine]) -> Bool {
  after.size == before.size and every at, machine in before {
    if machine.is_closed {
      every replica in after[at].replicas { machine.replicas.has(replica) }
    }
  }
}

pub spec fn only_closes(before: [Machine], after: [Machine], source: Int) -> Bool {
  after.size == before.size and every at, machine in before {
    after[at].name == machine.name
      and after[at].capacity == machine.capacity
      and after[at].replicas == machine.replicas
      and after[at].is_upgraded == machine.is_upgraded
      and after[at].is_closed == (machine.is_closed or at == source)
  }
}

// No ticked replica is taken off a machine, or put on one, even a new one.
pub spec fn keeps_ticked_in_place(before: [Machine], after: [Machine], services: Services) -> Bool {
  after.size >= before.size and every at, machine in after {
    every replica: Replica {
      if is_ticked(replica, services) {
        machine.replicas.has(replica) == (at < before.size and before[at].replicas.has(replica))
      }
    }
  }
}

// Each machine is still there, with its name and its size. There may be more after them.
pub spec fn keeps_sizes(before: [Machine], after: [Machine]) -> Bool {
  after.size >= before.size and every at, machine in before {
    after[at].name == machine.name and after[at].capacity == machine.capacity
  }
}

// ## Editing a service

// The services with other names than these two are as they were, and so are the rules among them.
pub spec fn keeps_other_services(
  first: Str,
  second: Str,
  before: Services,
  after: Services,
) -> Bool {
  every name: Text {
    name == first or name == second or match (before.get(name), after.get(name)) {
      (none, none) => true
      (some(was), some(now)) => (now.needs, now.copies, now.minimum, now.color)
          == (was.needs, was.copies, was.minimum, was.color)
        and now.stops_with_machine == was.stops_with_machine
        and every rival: Text {
          rival == first
            or rival == second
            or now.apart_from.has(rival) == was.apart_from.has(rival)
        }
      else => false
    }
  }
}

// The replicas of those services are on the machines that they were on.
pub spec fn keeps_other_replicas(
  first: Str,
  second: Str,
  before: [Machine],
  after: [Machine],
) -> Bool {
  are_same_machines(before, after) and every at, machine in before {
    every replica: Replica {
      replica.service == first
        or replica.service == second
        or after[at].replicas.has(replica) == machine.replicas.has(replica)
    }
  }
}

// A service's replicas, up to this number, are where they were, under its new name.
pub spec fn carries_over(
  from: Str,
  to: Str,
  copies: Int,
  before: [Machine],
  after: [Machine],
) -> Bool {
  after.size == before.size and every at, machine in before {
    every replica in machine.replicas {
      if replica.service == from and replica.number <= copies {
        any kept in after[at].replicas { kept.service == to and kept.number == replica.number }
      }
    }
  }
}

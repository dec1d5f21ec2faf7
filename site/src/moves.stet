// One move of a drain, which takes a replica off its machine. If it gets a replacement, that starts
// on another machine first, and only then does the original stop.
import ./cluster { Cluster, Machine, Replica }
import ./safety

// How a replica leaves its machine, which only the planner decides. A transfer has a replacement on
// the machine at that position. A pause has none because no machine can take it, and a stop has
// none because its service is ticked.
pub type MoveKind = transfer(target: Size) | pause | stop

// A move keeps the machines as they are `during` it, while a transferred replica occupies two of
// them, and `after` it. The page draws those, so what it shows is what the claims are about.
pub data Move { replica: Replica, kind: MoveKind, during: List<Machine>, after: List<Machine> }

// The position of the machine that gets the replacement, if there is one.
pub fn Move.target(self) -> Size? {
  if @kind is :transfer(target) { target } else { none }
}

pub fn make_move(before: Cluster, source: Size, replica: Replica, kind: MoveKind) -> Move {
  proved require safety.is_valid(before.machines, before.services)
  proved require source < before.machines.size and before.machines[source].replicas.has(replica)
  proved require if kind is :transfer(target) {
    safety.may_move_to(before.machines, source, target, replica, before.services)
  }

  claim result.replica == replica and result.kind == kind
  claim safety.starts_then_stops(before.machines, source, result)
  claim safety.are_safe(result.during, before.services)
  claim safety.is_valid(result.after, before.services)
  claim every other: Replica {
    safety.times_placed(result.after, other)
      == safety.times_placed(before.machines, other)
        - (if kind is not :transfer(_) and other == replica { 1 } else { 0 })
  }

  claim every name: Text {
    safety.running(result.after, name)
      == safety.running(before.machines, name)
        - (if kind is not :transfer(_) and name == replica.service { 1 } else { 0 })
  }

  var during = before.machines
  if kind is :transfer(target) { during[target].replicas.push(replica) }

  var after = during
  original = after[source].replicas.find(replica) else panic("the replica isn't on the source")
  _ = after[source].replicas.remove(original)
  Move { replica, kind, during, after }
}

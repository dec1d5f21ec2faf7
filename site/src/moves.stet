// One move of a drain: a replacement starts on another machine, and only then does the original
// stop.
import ./cluster { Cluster, Machine, Replica }
import ./safety

// `to` is a machine's position, or none if the replica stops with no replacement. That's a pause,
// unless its service is ticked. A move keeps the machines as they are `during` it, while the
// replica occupies two of them, and `after` it. The page draws those, so what it shows is what the
// claims are about.
pub data Move { replica: Replica, to: Size?, during: List<Machine>, after: List<Machine> }

pub fn make_move(before: Cluster, source: Size, replica: Replica, to: Size?) -> Move {
  proved require safety.is_valid(before.machines, before.services)
  proved require source < before.machines.size and before.machines[source].replicas.has(replica)
  proved require if to is some(target) {
    safety.may_move_to(before.machines, source, target, replica, before.services)
  }

  claim result.replica == replica and result.to == to
  claim safety.starts_then_stops(before.machines, source, result)
  claim safety.are_safe(result.during, before.services)
  claim safety.is_valid(result.after, before.services)
  claim every other: Replica {
    safety.times_placed(result.after, other)
      == safety.times_placed(before.machines, other)
        - (if to is none and other == replica { 1 } else { 0 })
  }

  claim every name: Text {
    safety.running(result.after, name)
      == safety.running(before.machines, name)
        - (if to is none and name == replica.service { 1 } else { 0 })
  }

  var during = before.machines
  if to is some(target) { during[target].replicas.push(replica) }

  var after = during
  original = after[source].replicas.find(replica) else panic("the replica isn't on the source")
  _ = after[source].replicas.remove(original)
  Move { replica, to, during, after }
}

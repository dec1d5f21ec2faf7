// Makes runs of edits on generated boards, as the page's controls do, and compares each result with
// a plain account of the board that shares no code with them.
import random
import ./board { Board }
import ./cluster { Cluster, Count }
import ./form_edits { ServiceFields }
import ./service_edits
import ./support/sketches { seeded_board }

// A service is known by its place in the list, so renaming one changes only `names`. A rule is a
// pair of places, and is listed both ways round.
data Account { names: List<Text>, running: List<Int>, rules: List<(Int, Int)> }

fn account_of(cluster: Cluster) -> Account {
  names = cluster.services.keys()
  placed = cluster.machines.flat_map(machine => machine.replicas)
  var rules = List<(Int, Int)>()
  for i, first in names {
    for j, second in names {
      if cluster.services[first].apart_from.has(second)
          or cluster.services[second].apart_from.has(first) {
        rules.push((i, j))
      }
    }
  }

  Account { names, running: names.map(name => placed.count(it => it.service == name)), rules }
}

// Saves a service's form with a new name and number of copies, and its rules as they were shown.
fn resave(board: Board, old_name: Str, name: Str, copies: Count) -> Board {
  shown = ServiceFields.of(board.cluster, old_name) else panic("there's no such service")
  typed = ServiceFields { ..shown, name, copies, minimum: min(shown.minimum, copies) }
  board.edited(it => form_edits.save_service(edit it, shown, typed))
}

test "renaming, recounting and removing services changes nothing else" (seed: u16) {
  var dice = random.new(seed), board = seeded_board(seed, :plain)
  var expected = account_of(board.cluster)
  for _ in 0..8 {
    if expected.names.is_empty() { return }
    at = dice.below(expected.names.size)
    old_name = copy expected.names[at]
    name = if dice.below(2) == 0 { copy old_name } else { "s{dice.below(12)}" }
    copies = dice.below(board.cluster.services[old_name].copies + 3)
    if dice.below(6) == 0 {
      board = board.edited(it => service_edits.remove_service(edit it, old_name))
      _ = expected.names.remove(at)
      _ = expected.running.remove(at)
      expected.rules = expected.rules
        .filter(((i, j)) => i != at and j != at)
        .map(((i, j)) => (i - Int(i > at), j - Int(j > at)))
    } else if name != old_name and expected.names.has(name) {
      expect resave(board, old_name, name, copies) fails :name_taken(_)
    } else {
      board = resave(board, old_name, name, copies)
      expected.names[at] = name
      expected.running[at] = min(expected.running[at], copies)
    }

    expect account_of(board.cluster) == expected
  }
}

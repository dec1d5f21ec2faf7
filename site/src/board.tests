import json
import ./support/fixtures { cluster_of, machine, service }

fn board_with(machines: List<Machine>) -> Board {
  api = service("api", 2, 0.1, copies: 3)
  db = service("db", 4, 1, copies: 2, apart_from: ["db"])
  batch = service("batch", 1, 1, apart_from: ["db"])
  Board.of(cluster_of([api, db, batch], machines))
}

test "a machine may be full, but not a thousandth over" {
  three: List<Str> = ["api #1", "api #2", "api #3"]
  expect board_with([machine("a", 6, 0.3, three)]).cluster.running("api") == 3
  expect board_with([machine("a", 5.999, 0.3, three)]) fails :over_capacity("a", :memory, 1)
  expect board_with([machine("a", 6, 0.299, three)]) fails :over_capacity("a", :processors, 1)
}

test "copies that must stay apart can't share a machine, in either order" {
  (first, second) = each(("db #1", "db #2"), ("db #1", "batch #1"), ("batch #1", "db #1"))
  expect board_with([machine("a", 64, 8, [first, second])]) fails :together("a", _, _)
}

test "machines need names of their own" {
  expect board_with([machine("a", 1, 1), machine("a", 2, 2)]) fails :name_taken("a")
  expect board_with([machine(" ", 1, 1)]) fails :blank_name
}

test "a copy belongs to a service, and is in one place" {
  expect board_with([machine("a", 8, 1, ["web #1"])]) fails :unknown("web")
  expect board_with([machine("a", 8, 1, ["api #4"])]) fails :unknown("api #4")
  expect board_with([machine("a", 8, 1, ["api #0"])]) fails :unknown("api #0")
  expect board_with([
    machine("a", 8, 1, ["api #1"]),
    machine("b", 8, 1, ["api #1"]),
  ]) fails :placed_twice(_)
  expect board_with([machine("a", 8, 1, ["api #1", "api #1"])]) fails :placed_twice(_)
}

test "a service's rules have to make sense" {
  expect Board.of(cluster_of([service("", 1, 1)], [])) fails :blank_name
  expect Board.of(cluster_of([service("a", 1, 1, minimum: 2)], [])) fails :minimum_above_copies("a")
  expect Board.of(cluster_of([service("a", 1, 1, apart_from: ["b"])], [])) fails :unknown("b")
}

test "a saved board reads back, unless it has been made to break a rule" {
  board = board_with([machine("a", 7, 1, ["db #1"])])
  saved = json.encode(board)
  expect json.try_decode<Board>(saved) == board
  expect json.try_decode<Board>(saved.replace("7", "3")) is none
}

test "a board reads back from the text that browsers already hold" {
  saved = `
    {
      "services": {"db": {"needs": {"memory": 4.000, "processors": 0.500}, "copies": 2, "minimum": 2, "apart_from": ["db"], "color": 0}},
      "machines": [{"name": "a", "capacity": {"memory": 4.000, "processors": 1.000}, "is_closed": true, "replicas": [{"service": "db", "number": 2}]}]
    }
    `
  expect json.decode<Board>(saved).cluster == cluster_of(
    [service("db", 4, 0.5, copies: 2, minimum: 2, apart_from: ["db"])],
    [Machine { ..machine("a", 4, 1, ["db #2"]), is_closed: true }],
  )
}

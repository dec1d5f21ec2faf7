// The sentences in which the page reports on plans and refusals.
import ./board { Problem }
import ./cluster { Cluster, Machine, Obstacle, Services }
import ./drain { Attempt, Stuck }
import ./moves { Move }
import ./remedies { Remedy }
import ./resources { Resource, figure }
import ./restarts { Restart }
import ./rounds { Round }
import ./safety
import ./upgrade { Upgrade }

pub fn copies(count: Int) -> Text { count.with_noun("copy", "copies") }

pub fn badge(attempt: Attempt) -> Text {
  claim match attempt.verdict() {
    :empty => result == "Empty"
    :only_stops => result == "Nothing to move"
    :rehoused => result.starts_with("Drains in ")
    :pauses => result.starts_with("Drains by pausing ")
    :stuck => result == "No plan found"
  }

  match attempt.verdict() {
    :empty => "Empty"
    :only_stops => "Nothing to move"
    :rehoused => "Drains in {attempt.moved_count().with_noun("move", "moves")}"
    :pauses => "Drains by pausing {copies(attempt.paused().size)}"
    :stuck => "No plan found"
  }
}

pub fn headline(attempts: [Attempt]) -> Text {
  planned = attempts.count(attempt => attempt.stuck is none)
  "Plans found for {planned} of {attempts.size.with_noun("machine", "machines")}"
}

pub fn move_title(move: Move) -> Text {
  match move.kind {
    :transfer(target) => "{move.replica.label()} → {move.after[target].name}"
    :pause => "Pause {move.replica.label()}"
    :stop => "Stop {move.replica.label()}"
  }
}

pub fn move_instruction(move: Move, source: Str) -> Text {
  match move.kind {
    :transfer(target) => "Start on {move.after[target].name}. Once it's up, stop on {source}."
    :pause => "No machine can take it at this point, so stop it on {source}."
    :stop => "It stops with {source}, and isn't moved."
  }
}

pub data Check { text: Text, is_warning: Bool = false }

// The figures that show a move to be safe, or a warning that it takes a service down.
pub fn move_checks(move: Move, source: Str, services: Services) -> List<Check> {
  claim (any check in result { check.is_warning })
    == (safety.running(move.after, move.replica.service) == 0)

  left = still_running(move, source, services)
  target = move.target() else return [left]
  [load(move.during[target], services), left]
}

fn load(machine: Machine, services: Services) -> Check {
  readings = Resource.all.map(
    it => "{figure(machine.used(it, services))} / {it.quantity(machine.capacity.thousandths(it))}"
  )
  Check { text: "{machine.name} reaches {readings.join(" and ")}" }
}

fn still_running(move: Move, source: Str, services: Services) -> Check {
  name = move.replica.service
  running = Cluster { services, machines: move.after }.running(name)
  if running == 0 {
    return Check { text: "{name} is down until {source} is back", is_warning: true }
  }

  Check { text: "{name} keeps {running} running, minimum {services[name].minimum}" }
}

pub fn restarts_heading(source: Str) -> Text { "Once {source} is back" }

pub fn restart_title(restart: Restart, source: Str) -> Text {
  "Start {restart.replica.label()} on {source}"
}

pub fn restart_checks(restart: Restart, source: Size, services: Services) -> List<Check> {
  name = restart.replica.service
  running = Cluster { services, machines: restart.after }.running(name)
  [load(restart.after[source], services), Check { text: "{name} is back to {running} running" }]
}

pub fn upgrade_heading(plan: Upgrade) -> Text {
  waiting = plan.start.machines.count(machine => not machine.is_upgraded)
  if waiting == 0 { return "Every machine is upgraded" }
  "Rounds found for {plan.rounds.size} of {waiting.with_noun("waiting machine", "waiting machines")}"
}

pub fn tray_warning(plan: Upgrade) -> Text? {
  unplaced = plan.start.unplaced().size
  if unplaced == 0 { none } else { "This plan leaves {copies(unplaced)} in the tray." }
}

pub fn round_title(round: Round) -> Text { "Round {round.number()}: {round.drain.machine().name}" }

pub fn upgrade_title(machine: Str) -> Text { "Upgrade {machine}" }

pub const upgrade_instruction = "Close it, upgrade it and reopen it."

pub fn stuck_reason(stuck: Stuck, moves_made: Int, cluster: Cluster) -> Text {
  name = stuck.replica.service
  match stuck.reason {
    :nowhere_to_go if moves_made == 0 => "This copy got stuck. No other machine could take it."
    :nowhere_to_go => "This copy got stuck. After {moves_made.with_noun("move", "moves")}, no other machine could take it."
    :at_minimum => "This copy stops with its machine, but that would take {name} below its minimum of {cluster.services[name].minimum}."
    :below_minimum => "This copy can't be stopped: {name} has only {cluster.running(name)} running, and its minimum is {cluster.services[name].minimum}."
  }
}

pub fn obstacles(found: [Obstacle]) -> Text { found.map(obstacle).join(", ") }

fn obstacle(found: Obstacle) -> Text {
  match found {
    :closed => "closed"
    :short(resource, lack) => "{resource.quantity(lack)} short"
    :apart_from(rival) => "clashes with {rival.label()}"
  }
}

pub fn remedy(found: Remedy) -> Text {
  match found {
    :shift(replica, from, to) => "Move {replica.label()} from {from} to {to} first"
    :place_the_rest => "Place the copies that aren't running"
    :reopen(machine) => "Reopen {machine}"
    :add_twin(machine) => "Add a spare machine the size of {machine}"
    :allow_pausing => "Pause spare copies that have nowhere to go"
  }
}

pub fn apart_rules(name: Str, cluster: Cluster) -> Text? {
  var rules = List<Text>()
  if (try cluster.services.get(name)).apart_from.has(name) { rules.push("One per machine") }
  rivals = cluster.rivals(name)
  if not rivals.is_empty() { rules.push("Never with {rivals.join(", ")}") }
  if rules.is_empty() { none } else { rules.join(" · ") }
}

pub fn problem(found: Problem) -> Text {
  match found {
    :over_capacity(machine, resource, excess) =>
      "That would put {machine} {resource.quantity(excess)} over its capacity."
    :together(machine, first, second) =>
      "{first.label()} and {second.label()} must stay apart, but would share {machine}."
    :closed(machine) => "{machine} is closed to new copies."
    :minimum_above_copies(service) => "The minimum for {service} is more than its copies."
    :blank_name => "A name can't be blank."
    :name_taken(name) => "The name {name} is already in use."
    :unknown(name) => "The board has no {name}."
    :placed_twice(replica) => "{replica.label()} is placed twice."
    :out_of_date => "Another tab has changed the board, so that wasn't done."
  }
}

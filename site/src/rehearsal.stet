// Which plan is being looked at, and how far it has been played. None of this changes the board.
import ./cluster { Cluster, Machine, Replica }
import ./drain { Attempt }
import ./moves { Move }
import ./store
import ./upgrade { Upgrade, plan_upgrade }

const move_time = 2s

// A drain that a badge opened, or one round of the upgrade.
pub data Subject { name: Text, source: Size, attempt: Attempt, is_round: Bool = false }

// The part that a copy plays in what's on the screen.
pub type Role = resting | starting | leaving | pausing | stopping | stuck

type Choice = nothing | badge(machine: Text) | upgrade | round(machine: Text)

var chosen = Choice.nothing

// Scene 0 is the board as it stands. There's then a scene for each move, and one for the end.
pub var scene = 0

live wants_upgrade = (@chosen is :upgrade | :round(_)) and not store.cluster.machines.is_empty()

// This takes far longer than the badges do, so it's worked out only while its panel is open.
pub live upgrade_plan: Upgrade? = if @wants_upgrade {
  plan_upgrade(store.board, store.may_pause)
} else {
  none
}

// This follows the board, so the plan on the screen is never an old one.
pub live subject = chosen_subject()

pub live is_open = @subject is not none or @wants_upgrade
pub live move_count = @subject?.attempt.moves.size else 0
pub live is_round = @chosen is :round(_)
pub live last_scene = if @move_count == 0 and not @is_round { 0 } else { @move_count + 1 }
pub live is_under_way = @scene > 0 and @subject is not none
pub live move: Move? = (try @subject).attempt.moves.get(@scene - 1)

pub live machines = machines_in_scene()

// This includes any copies that the rehearsal has stopped so far.
pub live unplaced = Cluster { ..store.cluster, machines: @machines }.unplaced()

fn chosen_subject() -> Subject? {
  match @chosen {
    :badge(name) => {
      source = try store.cluster.position_of(name)
      Subject { name, source, attempt: store.attempts[source] }
    }
    :round(name) => {
      round = try (try @upgrade_plan).rounds.first_where(it => it.drain.machine().name == name)
      Subject { name, source: round.drain.source, attempt: round.drain, is_round: true }
    }
    :nothing | :upgrade => none
  }
}

fn machines_in_scene() -> List<Machine> {
  if @move is some(move) { return move.during }
  if @scene > 0 and @subject is some(subject) { return subject.attempt.reached() }
  store.cluster.machines
}

// A change to the board makes a new plan, which starts from its beginning.
task follow_the_board {
  restart on store.cluster, store.may_pause

  show(0)
  if not @is_open { @chosen = :nothing }
}

pub fn role_of(replica: Replica, position: Size) -> Role {
  if @move is some(move) {
    if move.replica != replica { return :resting }
    return match move.kind {
      :transfer(target) => if target == position { :starting } else { :leaving }
      :pause => :pausing
      :stop => :stopping
    }
  }

  if @is_under_way and @subject?.source != position { return :resting }
  if store.attempts.get(position)?.stuck?.replica == replica { :stuck } else { :resting }
}

pub fn shows_badge(name: Str) -> Bool { @chosen == :badge(name) }

pub fn toggle(name: Str) {
  if shows_badge(name) { close() } else { open(:badge(name)) }
}

// A round opens on its last scene, with its machine just emptied.
pub fn toggle_round(name: Str) {
  if @chosen == :round(name) { return show(0) }
  @chosen = :round(name)
  show(@last_scene)
}

pub fn back_to_the_board() {
  if @is_round and @subject is some(subject) { Window.focus("round-{subject.source}") }
  show(0)
}

pub fn open_upgrade() { open(:upgrade) }

fn open(choice: Choice) {
  show(0)
  @chosen = choice
  Window.focus("plan-title")
}

pub fn close() {
  if @wants_upgrade {
    Window.focus("plan-upgrade")
  } else if @subject is some(subject) {
    Window.focus("badge-{subject.source}")
  }

  show(0)
  @chosen = :nothing
}

pub fn show(wanted: Int) {
  play.stop()
  @scene = wanted.clamp(0, @last_scene)

  // A later round doesn't start from the board as it stands, so it's never shown beside that.
  if @scene == 0 and @is_round { @chosen = :upgrade }
}

pub action play() {
  skip if running

  if @scene >= @last_scene { @scene = 0 }
  while @scene < @last_scene {
    @scene += 1
    if @scene < @last_scene { await sleep(move_time) }
  }
}

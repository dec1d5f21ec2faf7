// The sentences in which the page reports on plans and refusals.
import ./drain { Attempt }

pub fn copies(count: Int) -> Text { count.with_noun("copy", "copies") }

pub fn badge(attempt: Attempt) -> Text {
  match attempt.verdict() {
    :empty => "Empty"
    :rehoused => "Drains in {attempt.moves.size.with_noun("move", "moves")}"
    :pauses => "Drains by pausing {copies(attempt.paused().size)}"
    :stuck => "No plan found"
  }
}

pub fn headline(attempts: [Attempt]) -> Text {
  planned = attempts.count(attempt => attempt.stuck is none)
  "Plans found for {planned} of {attempts.size.with_noun("machine", "machines")}"
}

// Which machine's drain is being looked at.
import ./drain { Attempt }
import ./store

pub data Subject { name: Text, source: Size, attempt: Attempt }

var chosen: Text? = none

// This follows the board, so the plan on the screen is never an old one.
pub live subject: Subject? = {
  name = try @chosen
  source = try store.cluster.position_of(name)
  Subject { name, source, attempt: store.attempts[source] }
}

pub fn toggle(name: Str) {
  if @subject?.name == name { return close() }
  @chosen = name
  Window.focus("plan-title")
}

pub fn close() {
  if @subject is some(subject) { Window.focus("badge-{subject.source}") }
  @chosen = none
}

// README.md's example runs as shown.
import test_tabs { open_tab }
import ./support/clicking { copied_runbook, open_file }
import ./support/reading { badges, ticked, upgraded }

with test_tabs

const readme: [u8] = embed "../../README.md"

fn code_block(language: Str) -> Text {
  rest = readme.utf8_lossy().cut_text("```{language}\n").1 else panic("there's no such block")
  rest.cut_text("\n```").0
}

test "the file in README.md opens, with nothing marked or ticked, and gives the runbook there" {
  tab = open_tab("/")
  open_file(tab, code_block("json"))
  expect badges(tab) == ["Drains in 1 move", "Drains in 1 move", "Empty"]
  expect upgraded(tab).is_empty() and ticked(tab).is_empty()
  tab.click("alder: Drains in 1 move")
  expect copied_runbook(tab) == code_block("markdown")
}

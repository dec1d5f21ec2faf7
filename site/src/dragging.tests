import test_tabs { BrowserTab, css, open_tab }
import ./support/carrying { card, lift }

with test_tabs

// How far a machine's list falls short of each edge of its card.
fn shortfalls(tab: BrowserTab, name: Str) -> List<F64> {
  (outer, list) = (tab.bounding_box(card(name)), tab.bounding_box(css("[aria-label='{name}'] ul")))
  [
    list.y - outer.y,
    list.x - outer.x,
    outer.x + outer.width - (list.x + list.width),
    outer.y + outer.height - (list.y + list.height),
  ]
}

// If this fails, the card's layout has changed, and so must the lengths in machine_card.css.
test "a machine's list nearly fills its card, and reaches past every edge during a drag" {
  tab = open_tab("/")
  expect shortfalls(tab, "birch").all(it => 0.0 <= it <= 6.0)
  lift(tab, "api #1")
  expect shortfalls(tab, "birch").all(it => it < 0.0)
}

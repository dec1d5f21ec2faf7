import test_tabs { css, open_tab }
import ./support/fixtures { roomy_pair }
import ./support/opening { open_board }
import ./support/reading { copies_on, meters }

with test_tabs

test "a machine shows its copies, and what they add up to" {
  tab = open_tab("/")
  expect copies_on(tab, "alder") == ["postgres #1", "redis #1", "api #1", "gateway #1"]
  expect meters(tab, "alder") == ["37 / 64 GiB", "7.5 / 16 CPU"]
  (meter, width) = each((1, "37.5%"), (2, "25%"))
  first_piece = css("[aria-label=alder] .meter:nth-of-type({meter}) .track span:first-child")
  expect tab.attribute(first_piece, "style") == "width: {width};"
}

test "a card's name isn't squeezed by saying that it's upgraded and closed" {
  var pair = roomy_pair()
  pair.machines[1] = Machine {
    ..pair.machines[1],
    name: "node-0123",
    is_closed: true,
    is_upgraded: true,
  }

  tab = open_board(pair)
  tab.resize(320, 740)
  [plain, marked] = tab.bounding_boxes(css(".machine h3")) else panic("there aren't two cards")
  expect marked.height == plain.height
}

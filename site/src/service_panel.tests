import test_tabs { css, open_tab }
import ./support/clicking { choose }
import ./support/reading { meters }
import ./support/storing { stored_text }

with test_tabs

test "each service is listed with its count, and a rule shows on both of its services" {
  tab = open_tab("/")
  expect tab.texts(css(".services .count"))[1..3]
    == ["2 of 2 running, minimum 2", "6 of 6 running, minimum 4"]
  expect tab.texts(css(".services .rules")) == [
    "One per machine · Never with search",
    "One per machine · Never with postgres",
    "One per machine",
    "One per machine",
  ]
}

test "removing a service frees what its copies used" {
  tab = open_tab("/")
  choose(tab, "the postgres service", "Remove")
  expect meters(tab, "birch") == ["10 / 48 GiB", "5 / 12 CPU"]
  expect stored_text(tab) is not none
}

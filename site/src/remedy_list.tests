import test_tabs { css, open_tab }

with test_tabs

test "each remedy gives the plan that it promises" {
  (remedy, outcome) = each(
    ("Move redis #2 from hazel to cedar first", "Drains in 4 moves"),
    ("Add a spare machine the size of alder", "Drains in 4 moves"),
    ("Pause spare copies that have nowhere to go", "Drains by pausing 1 copy"),
  )
  tab = open_tab("/")
  tab.click("alder: No plan found")
  expect tab.count(css(".remedy")) == 3
  tab.click(remedy)
  expect tab.texts(css(".outcome")) == [outcome]
}

import test_tabs { css, open_tab, wait }

test "the arrow joins the two places of a moving copy, at any width" with test_tabs {
  tab = open_tab("/")
  tab.click("elm: Drains in 3 moves")
  for width in [1280, 1000, 1600] {
    tab.click("Step forward")
    tab.resize(width, 800)
    wait(100ms)
    expect tab.bounding_box(css(".arrow circle"))
      .overlaps(tab.bounding_box(css("[data-role=leaving]")))
    expect tab.bounding_box(css(".arrow polygon"))
      .overlaps(tab.bounding_box(css("[data-role=starting]")))
  }

  tab.click("Step forward")
  expect tab.count(css(".arrow")) == 0
}

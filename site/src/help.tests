import test_tabs { css, open_tab }

with test_tabs

test "the help says that the method can miss a plan" {
  tab = open_tab("/")
  tab.click("Board")
  tab.click("How it works")
  expect tab.has_text(css("dialog"), "it can miss a plan that exists")
}

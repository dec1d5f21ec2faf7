// Ways for page tests to open the page on a board of their own.
import test_tabs { BrowserTab, open_tab }
import ../cluster { Cluster }
import ./storing { store_board }

pub fn open_board(cluster: Cluster, may_pause: Bool = false) -> BrowserTab {
  tab = open_tab("/")
  store_board(tab, cluster)
  if may_pause { tab.click("Let spare copies pause") }
  tab
}

pub fn open_upgrade(cluster: Cluster, may_pause: Bool = false) -> BrowserTab {
  tab = open_board(cluster, may_pause: may_pause)
  tab.click("Plan the upgrade")
  tab
}

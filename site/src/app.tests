import test_tabs { css, open_tab }
import ./helpers { drag, ink_left, open_level, shows, totals }

with test_tabs

test "the pig hangs over the paper, and the jar has its coin's color" {
  tab = open_tab("/")
  expect shows(tab, 260, 70, 0xfbdcdb)
  expect shows(tab, 245, 305, 0xfbf5e6)
  expect shows(tab, 630, 521, 0x9a72dc)
}

test "each level has its own rails, and no trial or Undo carries over to another" {
  tab = open_tab("/")
  drag(tab, 100, 200, 400, 200)
  tab.click("Shake the pig")
  open_level(tab, 2)
  expect ink_left(tab) == 700 and tab.is_disabled("Undo") and tab.is_visible("Shake the pig")
  expect totals(tab) == "$0.00 $0.00 $0.00 $1.50"

  tab.reload()
  expect tab.texts(css("h2")) == ["2. Mind the gap"]
  open_level(tab, 1)
  expect ink_left(tab) == 300
}

import test_tabs { css, open_blank_tab, open_tab }
import ./helpers { click_at, drag, has_rail_at, ink_left, open_level, save_game, totals }

with test_tabs

test "each level has its own rails, and no trial or Undo carries over to another" {
  tab = open_tab("/")
  drag(tab, 100, 200, 400, 200)
  tab.click("Shake the pig")
  open_level(tab, 2)
  expect ink_left(tab) == 700 and tab.is_disabled("Undo") and tab.is_visible("Shake the pig")
  expect totals(tab) == "$0.00 $0.00 $0.00 $1.50"

  tab.reload()
  expect tab.texts(css("h2")) == ["2. Mind the gap"]
  open_level(tab, 1)
  expect ink_left(tab) == 300
}

test "saved rails are loaded only if the level has the ink for them" {
  (end, left) = each((100, 500), (875, 600))
  tab = open_blank_tab()
  save_game(tab, [(0, 200, end, 200)])
  tab.visit("/")
  expect ink_left(tab) == left
}

test "saved rails open whatever their order and direction, and a click on one changes nothing" {
  tab = open_blank_tab()
  save_game(tab, [(200, 400, 100, 400), (100, 200, 300, 200)])
  tab.visit("/")
  expect ink_left(tab) == 300 and has_rail_at(tab, 155, 400) and has_rail_at(tab, 155, 200)

  tab.click("Move")
  tab.click("Shake the pig")
  click_at(tab, 150, 400)
  expect tab.is_visible("Skip to the end") and tab.is_disabled("Undo")
}

test "rails can still be drawn and undone when nothing can be saved" {
  tab = open_tab("/")
  tab.set_storage_full(true)
  drag(tab, 100, 200, 200, 200)
  drag(tab, 100, 300, 200, 300)
  expect ink_left(tab) == 400
  tab.click("Undo")
  expect ink_left(tab) == 500
}

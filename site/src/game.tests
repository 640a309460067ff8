import test_tabs { open_tab }
import ./helpers { drag, draw_slope, ink_used, open_level }

with test_tabs

test "each level's Undo and Redo outlast a look at another level" {
  tab = open_tab("/")
  draw_slope(tab)
  tab.click("Clear the paper")
  open_level(tab, 2)
  drag(tab, 100, 300, 200, 300)
  open_level(tab, 1)
  tab.click("Undo")
  expect ink_used(tab) == 326

  open_level(tab, 2)
  expect ink_used(tab) == 100
  tab.click("Undo")
  expect ink_used(tab) == 0
  open_level(tab, 1)
  open_level(tab, 2)
  tab.click("Redo")
  expect ink_used(tab) == 100

  tab.reload()
  expect ink_used(tab) == 100 and tab.is_disabled("Undo")
}

test "another tab's rails drop the Undo of just their level, though it isn't on show" {
  tab = open_tab("/")
  draw_slope(tab)
  open_level(tab, 2)
  drag(tab, 100, 300, 200, 300)
  other = open_tab("/")
  open_level(other, 1)
  drag(other, 600, 200, 700, 200)

  tab.click("Undo")
  expect ink_used(tab) == 0
  open_level(tab, 1)
  expect ink_used(tab) == 426 and tab.is_disabled("Undo") and tab.is_disabled("Redo")
}

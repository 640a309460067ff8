import test_tabs { BrowserTab, open_tab }
import ./helpers { board, click_at, drag, ink_used, shows }

with test_tabs

// The rail lies under the pen's first place.
fn ready_to_erase() -> BrowserTab {
  tab = open_tab("/")
  drag(tab, 400, 295, 500, 305)
  tab.click("Erase")
  tab
}

// Looks at the upper and lower arms of the pen's cross.
fn has_pen_at(tab: BrowserTab, x: F64, y: F64) -> Bool {
  shows(tab, x, y - 9.0, 0xc2415d) and shows(tab, x, y + 9.0, 0xc2415d)
}

test "the pen shows as soon as Tab reaches the board" {
  tab = ready_to_erase()
  for _ in 0..3 { tab.press("tab") }
  expect tab.is_focused(board) and has_pen_at(tab, 450, 300)
  tab.press("enter")
  expect ink_used(tab) == 0
}

test "after a click, Enter only shows the pen, and a second Enter erases" {
  tab = ready_to_erase()
  click_at(tab, 700, 200)
  expect not has_pen_at(tab, 450, 300)
  tab.press("enter")
  expect has_pen_at(tab, 450, 300) and ink_used(tab) == 100
  tab.press("enter")
  expect ink_used(tab) == 0
}

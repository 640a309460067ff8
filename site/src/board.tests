import test_tabs { open_tab }
import ./helpers {
  board, click_at, click_with_cut, drag, has_rail_at, ink_left, ink_used, messages, open_level,
  widths,
}

with test_tabs

test "a rail is drawn where it's dragged, costs its length, and is there after a reload" {
  tab = open_tab("/")
  drag(tab, 100, 200, 340, 270)
  expect ink_left(tab) == 350 and has_rail_at(tab, 220, 235)
  tab.reload()
  expect ink_left(tab) == 350 and has_rail_at(tab, 220, 235)
}

test "cutting, erasing and clearing give ink back, and can be undone and redone" {
  tab = open_tab("/")
  drag(tab, 100, 200, 400, 200)
  tab.click("Cut")
  drag(tab, 200, 200, 230, 200)
  expect ink_left(tab) == 334 and not has_rail_at(tab, 205, 200)
  tab.click("Erase")
  click_at(tab, 150, 203)
  expect ink_left(tab) == 432
  tab.click("Clear the paper")
  expect ink_left(tab) == 600

  for left in [432, 334, 300, 600] {
    tab.click("Undo")
    expect ink_left(tab) == left
  }

  expect tab.is_disabled("Undo")
  tab.click("Redo")
  expect has_rail_at(tab, 205, 200)
}

test "Move stretches a rail by its end, and draws nothing on blank paper" {
  tab = open_tab("/")
  drag(tab, 100, 200, 400, 200)
  tab.click("Move")
  drag(tab, 400, 200, 500, 290)
  drag(tab, 100, 400, 200, 400)
  expect ink_left(tab) == 190 and has_rail_at(tab, 300, 245)
}

test "the ink runs out, and the page says so" {
  tab = open_tab("/")
  drag(tab, 100, 200, 800, 200)
  expect ink_left(tab) == 0 and has_rail_at(tab, 695, 200) and not has_rail_at(tab, 710, 200)
  drag(tab, 100, 300, 200, 300)
  expect tab.is_visible("You're out of ink. Shorten or erase a rail to get some back.")
}

test "a click on blank paper leaves nothing to undo" {
  tab = open_tab("/")
  click_at(tab, 300, 300)
  expect tab.is_disabled("Undo")
}

test "a second finger doesn't disturb a stroke, and an interrupted stroke is dropped" {
  tab = open_tab("/")
  tab.finger_down(board, 100, 250)
  tab.finger_move(board, 200, 250)
  during = ink_left(tab)
  tab.finger_down(board, 400, 300, finger: 2)
  tab.finger_move(board, 500, 300, finger: 2)
  tab.finger_up(finger: 2)
  expect during != 600 and ink_left(tab) == during
  tab.cancel_touch()
  expect ink_left(tab) == 600
}

test "a forty-first rail is refused, though there's ink for it" {
  set_time_limit(120s)
  tab = open_tab("/")
  open_level(tab, 5)
  for y in [150.0, 230.0, 310.0, 390.0, 470.0] {
    for x in 100..900 by 100 { drag(tab, F64(x), y, F64(x + 20), y) }
  }

  expect ink_used(tab) == 800 and messages(tab) == []
  drag(tab, 450, 190, 480, 190)
  expect ink_used(tab) == 800 and messages(tab) == ["There's only room for 40 rails."]
}

test "a cut takes a stub of 7 mm with it, and leaves one of 9 mm" {
  tab = open_tab("/")
  drag(tab, 100, 200, 400, 200)
  click_with_cut(tab, 120, 200)
  expect ink_used(tab) == 267 and widths(tab) == []
  tab.click("Undo")
  click_with_cut(tab, 122, 200)
  expect ink_used(tab) == 274 and widths(tab) == ["22 mm"]
}

import test_tabs { css, open_tab, role }
import ./helpers { board, drag, has_rail_at, ink_left, point, totals }

with test_tabs

test "a rail can be drawn, undone, redone and tried by keyboard" {
  tab = open_tab("/")
  tab.press_in(board, "enter")
  for key in ["right", "right", "right", "shift+right", "enter"] { tab.press(key) }
  expect ink_left(tab) == 569 and has_rail_at(tab, 460, 300)
  tab.press("ctrl+z")
  expect ink_left(tab) == 600
  for key in ["ctrl+shift+z", "s", "s"] { tab.press(key) }
  expect ink_left(tab) == 569 and totals(tab) == "$0.00 $0.00 $1.00 $0.00"
}

test "Escape, another tool, Undo or a shake calls off a stroke" {
  tab = open_tab("/")
  for key in ["escape", "ctrl+z", "s", "c"] {
    point(tab, 100, 200)
    tab.pointer_down()
    point(tab, 200, 200)
    expect ink_left(tab) == 500
    tab.press(key)
    tab.pointer_up()
    expect ink_left(tab) == 600
  }
}

test "the mouse can take over from a stroke that the keyboard left unfinished" {
  tab = open_tab("/")
  tab.press_in(board, "enter")
  tab.press("right")
  drag(tab, 100, 200, 200, 200)
  expect ink_left(tab) == 500
}

test "a double click on Shake doesn't skip the trial" {
  tab = open_tab("/")
  tab.double_click("Shake the pig")
  expect tab.is_visible("Skip to the end")
}

test "the help opens and closes" {
  tab = open_tab("/")
  tab.click("How to play")
  expect tab.is_visible(role(:dialog))
  tab.click("Back to the pig")
  expect not tab.is_visible(role(:dialog))
}

test "the help explains the four counts, in the order that they apply" {
  tab = open_tab("/")
  tab.click("How to play")
  expect tab.texts(css("dialog li:has(strong)")) == [
    "Jammed: it was that close when it was counted as stuck.",
    "Went through: its center crossed the line, in either direction.",
    "Skipped: the tag says that it fits, but it didn't go through.",
    "Too big: the tag doesn't say that it fits.",
  ]
}

test "the help lists the key for fast play" {
  tab = open_tab("/")
  tab.click("How to play")
  expect tab.texts(css("dialog :is(dt, dd)")).join("|").contains("|Fast play, on or off|F|")
}

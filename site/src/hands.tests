import test_tabs { BrowserTab, open_tab }
import ./colors
import ./helpers { board, click_at, drag, ink_used, shows, touch }

with test_tabs

// The rail lies under the pen's first place.
fn ready_to_erase() -> BrowserTab {
  tab = open_tab("/")
  drag(tab, 400, 295, 500, 305)
  tab.click("Erase")
  tab
}

// Looks at the upper and lower arms of the pen's cross.
fn has_pen_at(tab: BrowserTab, x: F64, y: F64) -> Bool {
  shows(tab, x, y - 9.0, colors.ribbon) and shows(tab, x, y + 9.0, colors.ribbon)
}

test "the pen shows as soon as Tab reaches the board" {
  tab = ready_to_erase()
  for _ in 0..3 { tab.press("tab") }
  expect tab.is_focused(board) and has_pen_at(tab, 450, 300)
  tab.press("enter")
  expect ink_used(tab) == 0
}

test "after a click, Enter only shows the pen, and a second Enter erases" {
  tab = ready_to_erase()
  click_at(tab, 700, 200)
  expect not has_pen_at(tab, 450, 300)
  tab.press("enter")
  expect has_pen_at(tab, 450, 300) and ink_used(tab) == 100
  tab.press("enter")
  expect ink_used(tab) == 0
}

table Approach    | is_by_keyboard: Bool {
  tab_forward     | true
  tab_back        | true
  arrow_keys      | true
  out_of_the_help | true
  click           | false
  right_click     | false
  tap             | false
}

// Each of these leaves the focus on the board, and the rail as it was.
fn Approach.make(self, tab: BrowserTab) {
  match self {
    :tab_forward => tab.press_in("Clear the paper", "tab")
    :tab_back => tab.press_in("Shake the pig", "shift+tab")
    :arrow_keys => for key in ["up", "down"] { tab.press_in(board, key) }
    :out_of_the_help => {
      tab.press_in(board, "?")
      tab.press("escape")
    }
    :click => click_at(tab, 700, 200)
    :right_click => {
      tab.focus("Erase")
      tab.right_click(board)
    }
    :tap => {
      touch(tab, 700, 200)
      tab.finger_up()
    }
  }
}

test "however the board is reached, Enter acts just when the pen was already showing" {
  set_time_limit(120s)
  first = each(Approach.tab_forward, Approach.click, Approach.tap)
  tab = ready_to_erase()
  for second in Approach.all {
    first.make(tab)
    second.make(tab)
    expect tab.is_focused(board) and has_pen_at(tab, 450, 300) == second.is_by_keyboard

    // An Enter that's held counts once.
    tab.key_down("enter")
    tab.key_repeat("enter")
    tab.key_up("enter")
    expect has_pen_at(tab, 450, 300)
    expect ink_used(tab) == if second.is_by_keyboard { 0 } else { 100 }
    tab.press("escape")
  }
}

test "a pen that the mouse has hidden sets out from its first place again" {
  tab = ready_to_erase()
  for (key, y) in [("enter", 300.0), ("down", 310.0)] {
    for _ in 0..3 { tab.press_in(board, "left") }
    expect has_pen_at(tab, 420, 300)
    click_at(tab, 700, 200)
    tab.press(key)
    expect has_pen_at(tab, 450, y) and not has_pen_at(tab, 420, 300)
  }
}

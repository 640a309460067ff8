import test_tabs { BrowserTab, css, open_tab, wait }
import ./colors
import ./helpers {
  board, click_at, click_with_cut, drag, draw_cup, draw_slope, ink_left, ink_used, open_level,
  point, results, run_trial, shows, totals, touch, widths,
}

with test_tabs

fn one_second_into_the_cup() -> BrowserTab {
  tab = open_tab("/")
  tab.set_frame_rate(5)
  draw_cup(tab)
  tab.click("Shake the pig")
  wait(1s)
  tab
}

fn is_still_running(tab: BrowserTab) -> Bool {
  tab.is_visible("Skip to the end") and totals(tab) == "$0.00 $0.00 $0.00 $1.00"
}

fn is_played_out(tab: BrowserTab) -> Bool {
  tab.is_visible("Shake the pig") and totals(tab) == "$0.00 $0.00 $1.00 $0.00"
}

test "stuck coins get their whole wait after clicks that change no rail" {
  set_time_limit(120s)
  tab = one_second_into_the_cup()
  for tool in ["Draw", "Cut", "Erase", "Move"] {
    tab.click(tool)
    click_at(tab, 600, 200)
  }

  click_at(tab, 210, 360)
  expect is_still_running(tab)
  wait(3s)
  expect shows(tab, 229, 356, colors.alarm)
  wait(4s)
  expect totals(tab) == "$0.00 $0.00 $0.25 $0.75"
  wait(4s)
  expect totals(tab) == "$0.00 $0.00 $1.00 $0.00"
}

test "a held press leaves the trial running until its rail shows" {
  tab = one_second_into_the_cup()
  point(tab, 600, 200)
  tab.pointer_down()
  wait(1s)
  expect is_still_running(tab)
  point(tab, 700, 200)
  expect is_played_out(tab)
  tab.pointer_up()
  expect ink_left(tab) == 300
}

type Hand = mouse | finger | keyboard

// The keyboard's pen sets out from (450, 300), so this place is below that and to its left.
fn Hand.press(self, tab: BrowserTab, x: Int, y: Int) {
  match self {
    :mouse => {
      point(tab, F64(x), F64(y))
      tab.pointer_down()
    }
    :finger => touch(tab, F64(x), F64(y))
    :keyboard => {
      tab.focus("Draw")
      tab.focus(board)
      for _ in x..450 by 10 { tab.press("left") }
      for _ in 300..y by 10 { tab.press("down") }
      tab.press("enter")
    }
  }
}

fn Hand.release(self, tab: BrowserTab) {
  match self {
    :mouse => tab.pointer_up()
    :finger => tab.finger_up()
    :keyboard => tab.press("enter")
  }
}

// The places are blank paper, the end of a rail, and its middle.
test "with any hand and any tool, a press finishes the trial just when it changes a rail" {
  set_time_limit(120s)
  hand = each(Hand.mouse, Hand.finger, Hand.keyboard)
  tab = one_second_into_the_cup()
  for tool in ["Draw", "Move", "Cut", "Erase"] {
    tab.click(tool)
    for (x, y, is_on_rail) in [(440, 300, false), (300, 320, true), (270, 360, true)] {
      changes_a_rail = is_on_rail and (tool == "Cut" or tool == "Erase")
      hand.press(tab, x, y)
      wait(400ms)
      expect if changes_a_rail { is_played_out(tab) } else { is_still_running(tab) }
      hand.release(tab)
      expect if changes_a_rail { is_played_out(tab) } else { is_still_running(tab) }
      if changes_a_rail {
        for key in ["ctrl+z", "s"] { tab.press(key) }
      }
    }
  }
}

test "a stroke that has finished the trial can be called off, but the trial stays finished" {
  tab = one_second_into_the_cup()
  for tool in ["Draw", "Move", "Cut", "Erase"] {
    tab.click(tool)
    expect is_still_running(tab)
    Hand.mouse.press(tab, 270, 360)
    point(tab, 320, 360)
    expect is_played_out(tab)
    tab.press("escape")
    tab.pointer_up()
    wait(1s)
    expect is_played_out(tab) and ink_left(tab) == 400
    tab.press("s")
  }
}

test "a finger's cut that falls beyond a rail's end leaves the trial running" {
  tab = one_second_into_the_cup()
  tab.click("Cut")
  touch(tab, 165, 300)
  tab.finger_up()
  expect ink_left(tab) == 400 and is_still_running(tab)
}

test "a shaky click on an end that snaps back into place leaves the trial running" {
  tab = open_tab("/")
  draw_slope(tab)
  tab.click("Move")
  tab.click("Shake the pig")
  drag(tab, 210, 290, 212, 291)
  expect ink_left(tab) == 274 and is_still_running(tab)
}

fn with_a_clicked_gap() -> BrowserTab {
  tab = open_tab("/")
  open_level(tab, 2)
  drag(tab, 115, 301, 336, 317)
  expect ink_used(tab) == 222
  click_with_cut(tab, 226, 309)
  expect widths(tab) == ["22 mm"] and ink_used(tab) == 195
  tab
}

test "a second click with Cut on the same spot leaves the trial, the counts and Undo alone" {
  set_time_limit(120s)
  tab = with_a_clicked_gap()
  tab.set_frame_rate(5)
  run_trial(tab)
  undisturbed = results(tab)

  tab.click("Shake the pig")
  wait(1s)
  click_at(tab, 226, 309)
  expect tab.is_visible("Skip to the end") and totals(tab) == "$0.00 $0.00 $0.00 $1.50"
  tab.click("Skip to the end")
  expect results(tab) == undisturbed and tab.count(css(".outdated")) == 0
  tab.click("Undo")
  expect ink_used(tab) == 222
}

test "a second click with Cut 5 mm further on widens the gap" {
  tab = with_a_clicked_gap()
  click_at(tab, 231, 309)
  expect widths(tab) == ["27 mm"] and ink_used(tab) == 190
}

test "each level's Undo and Redo outlast a look at another level" {
  tab = open_tab("/")
  draw_slope(tab)
  tab.click("Clear the paper")
  open_level(tab, 2)
  drag(tab, 100, 300, 200, 300)
  open_level(tab, 1)
  tab.click("Undo")
  expect ink_used(tab) == 326

  open_level(tab, 2)
  expect ink_used(tab) == 100
  tab.click("Undo")
  expect ink_used(tab) == 0
  open_level(tab, 1)
  open_level(tab, 2)
  tab.click("Redo")
  expect ink_used(tab) == 100

  tab.reload()
  expect ink_used(tab) == 100 and tab.is_disabled("Undo")
}

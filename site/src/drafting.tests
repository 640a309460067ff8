import test_tabs { BrowserTab, open_tab, wait }
import ./helpers { click_at, draw_cup, ink_left, point, shows, totals }

with test_tabs

const countdown = 0xd1343f

fn one_second_into_the_cup() -> BrowserTab {
  tab = open_tab("/")
  tab.set_frame_rate(5)
  draw_cup(tab)
  tab.click("Shake the pig")
  wait(1s)
  tab
}

fn is_still_running(tab: BrowserTab) -> Bool {
  tab.is_visible("Skip to the end") and totals(tab) == "$0.00 $0.00 $0.00 $1.00"
}

fn is_played_out(tab: BrowserTab) -> Bool {
  tab.is_visible("Shake the pig") and totals(tab) == "$0.00 $0.00 $1.00 $0.00"
}

test "stuck coins get their whole wait after clicks that change no rail" {
  set_time_limit(120s)
  tab = one_second_into_the_cup()
  for tool in ["Draw", "Cut", "Erase", "Move"] {
    tab.click(tool)
    click_at(tab, 600, 200)
  }

  click_at(tab, 210, 360)
  expect is_still_running(tab)
  wait(3s)
  expect shows(tab, 229, 356, countdown)
  wait(4s)
  expect totals(tab) == "$0.00 $0.00 $0.25 $0.75"
  wait(4s)
  expect totals(tab) == "$0.00 $0.00 $1.00 $0.00"
}

test "a held press leaves the trial running until its rail shows" {
  tab = one_second_into_the_cup()
  point(tab, 600, 200)
  tab.pointer_down()
  wait(1s)
  expect is_still_running(tab)
  point(tab, 700, 200)
  expect is_played_out(tab)
  tab.pointer_up()
  expect ink_left(tab) == 300
}

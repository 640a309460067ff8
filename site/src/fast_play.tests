import test_tabs { BrowserTab, css, open_tab, wait }
import ./helpers {
  board, draw_solution, draw_steep_gap, ink_used, open_level, point, results, run_trial, save_game,
  shown_advice, shown_counts, stars, totals,
}

with test_tabs

fn shows_fast(tab: BrowserTab) -> Bool {
  (tab.attribute("Fast", "aria-pressed") else panic("the button has a state")) == "true"
}

test "the last level's solution takes a quarter of its 20 seconds, and has the same counts" {
  set_time_limit(120s)
  tab = open_tab("/")
  tab.set_frame_rate(20)
  draw_solution(tab, 9)
  tab.click("Fast")
  tab.click("Shake the pig")
  wait(3.7s)
  expect totals(tab) == "$2.63 $0.00 $0.00 $2.01"
  wait(1.8s)
  expect totals(tab) == "$4.64 $0.00 $0.00 $0.00" and stars(tab) == 3

  when_fast = results(tab)
  tab.click("Fast")
  run_trial(tab)
  expect results(tab) == when_fast and shown_counts(tab).size == 4
}

test "pressing F during a trial speeds it up from where the coins are" {
  set_time_limit(120s)
  tab = open_tab("/")
  tab.set_frame_rate(20)
  draw_solution(tab, 2)
  tab.click("Shake the pig")
  wait(4s)
  tab.press("f")
  wait(1s)
  expect totals(tab) == "$0.65 $0.00 $0.00 $0.85"
  wait(1.5s)
  expect totals(tab) == "$1.50 $0.00 $0.00 $0.00" and stars(tab) == 3
}

test "turning Fast off during a trial slows it from where the coins are" {
  set_time_limit(120s)
  tab = open_tab("/")
  tab.set_frame_rate(20)
  draw_solution(tab, 2)
  tab.click("Fast")
  tab.click("Shake the pig")
  wait(2s)
  tab.click("Fast")
  wait(3s)
  expect totals(tab) == "$1.25 $0.00 $0.00 $0.25"
  wait(1.5s)
  expect totals(tab) == "$1.50 $0.00 $0.00 $0.00" and stars(tab) == 3
}

test "a fast trial's results stay when Fast is turned off, and are the same if it's skipped" {
  set_time_limit(120s)
  tab = open_tab("/")
  tab.set_frame_rate(20)
  draw_steep_gap(tab)
  tab.click("Fast")
  tab.click("Shake the pig")
  wait(3s)
  expect totals(tab) == "$1.00 $0.50 $0.00 $0.00"
  expect shown_counts(tab) == ["#1 Skipped: 5 dimes Too big: 4 quarters"]
  expect shown_advice(tab)[1] == "Slow it down, or widen gap 1."

  watched = results(tab)
  tab.click("Fast")
  expect results(tab) == watched

  tab.click("Fast")
  tab.click("Shake the pig")
  wait(1s)
  tab.click("Skip to the end")
  expect results(tab) == watched
}

test "a held F switches once and shakes nothing, and the choice outlasts a level and a reload" {
  tab = open_tab("/")
  expect not shows_fast(tab)
  tab.key_down("f")
  tab.key_repeat("f")
  tab.key_up("f")
  wait(2s)
  expect shows_fast(tab) and totals(tab) == "$0.00 $0.00 $0.00 $1.00"

  open_level(tab, 3)
  tab.reload()
  expect shows_fast(tab)
  tab.click("Fast")
  tab.reload()
  expect not shows_fast(tab)
}

test "pressing F leaves a stroke going, and Undo leaves Fast on" {
  tab = open_tab("/")
  point(tab, 210, 290)
  tab.pointer_down()
  tab.press("f")
  point(tab, 530, 350)
  tab.pointer_up()
  expect shows_fast(tab) and ink_used(tab) == 326
  tab.click("Undo")
  expect shows_fast(tab) and ink_used(tab) == 0
}

test "the keyboard's stroke goes on after Fast is switched by its key, a click or a tap" {
  tab = open_tab("/")
  tab.press_in(board, "enter")
  for key in ["right", "f", "right"] { tab.press(key) }
  tab.click("Fast")
  expect not shows_fast(tab)
  tab.press("right")
  tab.tap("Fast")
  for key in ["right", "enter"] { tab.press(key) }
  expect shows_fast(tab) and ink_used(tab) == 40
}

test "Fast is off for a game that was saved before there was a choice" {
  tab = open_tab("/")
  save_game(tab, [(0, 200, 100, 200)])
  tab.reload()
  expect ink_used(tab) == 100 and not shows_fast(tab)
  tab.click("Fast")
  tab.reload()
  expect ink_used(tab) == 100 and shows_fast(tab)
}

test "Fast stays put beside the Shake button, and nothing scrolls sideways" {
  set_time_limit(120s)
  (width, height) = each((1280, 800), (320, 900))
  tab = open_tab("/")
  tab.resize(width, height)
  open_level(tab, 9)
  (shake, fast) = (tab.bounding_box(css(".shake")), tab.bounding_box("Fast"))
  expect fast.y == shake.y and shake.x + shake.width < fast.x

  for button in ["Fast", "Shake the pig"] {
    tab.click(button)
    expect (tab.bounding_box(css(".shake")), tab.bounding_box("Fast")) == (shake, fast)
    expect not tab.overflows_horizontally(css("html, .play, .play button"))
  }
}

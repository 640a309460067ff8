import random
import test_tabs { BrowserTab, TestColor, css, open_tab, wait }
import ./colors
import ./helpers {
  color_at, drag, draw_cup, draw_slope, open_level, point, results, run_trial, shows, totals,
}

with test_tabs

test "a slope carries the quarters to their jar, where they stack up, and leaves their path" {
  tab = open_tab("/")
  tab.set_frame_rate(5)
  draw_slope(tab)
  expect totals(tab) == "$0.00 $0.00 $0.00 $1.00"
  expect not shows(tab, 374.8, 294.2, colors.quarter_tint)
    and not shows(tab, 660, 584.5, colors.quarter_face)

  tab.click("Shake the pig")
  wait(9s)
  expect tab.texts(css(".takings")) == ["$1.00 of $1.00 in the right jars"]
  expect shows(tab, 374.8, 294.2, colors.quarter_tint)
    and shows(tab, 660, 584.5, colors.quarter_face)

  // The path fades once it no longer goes with the rails.
  tab.click("Undo")
  expect not shows(tab, 374.8, 294.2, colors.quarter_tint)

  tab.click("Shake the pig")
  expect totals(tab) == "$0.00 $0.00 $0.00 $1.00"
}

test "with no rails, the money leaves the pig and lies on the floor" {
  tab = open_tab("/")
  expect shows(tab, 845, 58, colors.quarter_face)
  run_trial(tab)
  expect not shows(tab, 845, 58, colors.quarter_face)
  expect totals(tab) == "$0.00 $0.00 $1.00 $0.00"
  expect [612.0, 615.0, 618.0, 621.0, 628.0].any(y => shows(tab, 240, y, colors.quarter_face))
}

// The first quarter stops bouncing at 1.75 seconds, so its countdown runs from 2.5 to 5.5.
test "a stuck coin shows a countdown, and only then is counted as spilled" {
  tab = open_tab("/")
  tab.set_frame_rate(5)
  draw_cup(tab)
  tab.click("Shake the pig")
  wait(2.4s)
  expect not shows(tab, 229, 356, colors.alarm)
  for _ in 0..3 {
    wait(900ms)
    expect shows(tab, 229, 356, colors.alarm) and totals(tab) == "$0.00 $0.00 $0.00 $1.00"
  }

  wait(800ms)
  expect totals(tab) == "$0.00 $0.00 $0.25 $0.75"

  // A cross is left where its center was.
  tab.click("Skip to the end")
  expect shows(tab, 240, 356, colors.alarm) and not shows(tab, 229, 356, colors.alarm)
}

// The same countdown now runs from 0.63 seconds to 3.63.
test "Fast brings a stuck coin's countdown on sooner, but leaves it all three seconds" {
  set_time_limit(120s)
  tab = open_tab("/")
  tab.set_frame_rate(10)
  draw_cup(tab)
  tab.click("Fast")
  tab.click("Shake the pig")
  wait(600ms)
  expect not shows(tab, 229, 356, colors.alarm)
  for time in [100ms, 2.9s] {
    wait(time)
    expect shows(tab, 229, 356, colors.alarm) and totals(tab) == "$0.00 $0.00 $0.00 $1.00"
  }

  wait(100ms)
  expect totals(tab) == "$0.00 $0.00 $0.25 $0.75"
}

test "stuck coins are swept onto the floor" {
  tab = open_tab("/")
  draw_cup(tab)
  floor = [612.0, 615.0, 618.0, 621.0, 628.0]
  expect not floor.any(y => shows(tab, 225, y, colors.quarter_face))
  run_trial(tab)
  expect tab.has_text(css(".story"), "a quarter. It got stuck.")
  expect floor.any(y => shows(tab, 225, y, colors.quarter_face))
}

// The third quarter lodges at (240, 115), and its countdown runs from 3.9 seconds to 6.9.
test "the pig doesn't hide the countdown or the cross of a coin that's stuck behind it" {
  tab = open_tab("/")
  tab.set_frame_rate(5)
  drag(tab, 140, 140, 232, 140)
  drag(tab, 248, 140, 340, 140)
  expect not shows(tab, 229, 112, colors.alarm) and not shows(tab, 234.5, 109.5, colors.alarm)
  tab.click("Shake the pig")
  wait(5.4s)
  expect shows(tab, 229, 112, colors.alarm)
  tab.click("Skip to the end")
  expect shows(tab, 234.5, 109.5, colors.alarm)
}

test "changing the rails in the middle of a trial plays it out first" {
  tab = open_tab("/")
  draw_slope(tab)
  tab.click("Shake the pig")
  if each(true, false) {
    tab.click("Undo")
  } else {
    point(tab, 370, 320)
    tab.pointer_down()
    point(tab, 370, 420)
  }

  expect totals(tab) == "$1.00 $0.00 $0.00 $0.00"
}

test "a trial waits while its tab is hidden" {
  tab = open_tab("/")
  tab.click("Shake the pig")
  tab.hide()
  wait(1m)
  tab.show()
  wait(100ms)
  expect totals(tab) == "$0.00 $0.00 $0.00 $1.00"
}

// With Fast on, the first coin lands after 0.45 seconds.
test "a fast trial waits too, and doesn't leap ahead when its tab comes back" {
  tab = open_tab("/")
  tab.click("Fast")
  tab.click("Shake the pig")
  wait(300ms)
  tab.hide()
  wait(1m)
  tab.show()
  wait(100ms)
  expect totals(tab) == "$0.00 $0.00 $0.00 $1.00"
  wait(150ms)
  expect totals(tab) == "$0.00 $0.00 $0.25 $0.75"
}

// A row of pixels across the paths, and one across the coins on the floor.
fn traces(tab: BrowserTab) -> List<TestColor> {
  [480.0, 620.0].flat_map(y => List.filled_by(50, i => color_at(tab, 350.0 + F64(i) * 6.0, y)))
}

// These rails are on a knife's edge. Four dimes and a quarter get in, two quarters jam, and the
// other two coins fall on the floor.
fn draw_knife_edge(tab: BrowserTab) {
  open_level(tab, 2)
  drag(tab, 120, 290, 350, 306)
  drag(tab, 394, 310, 545, 325)
}

test "a trial ends in the same way whether it's skipped, watched, or watched in part" {
  set_time_limit(120s)
  tab = open_tab("/")
  draw_knife_edge(tab)
  run_trial(tab)
  expect totals(tab) == "$0.65 $0.00 $0.85 $0.00"
  skipped = (results(tab), traces(tab))

  for (rate, is_cut_short) in [(4, false), (7, false), (11, true)] {
    tab.set_frame_rate(rate)
    tab.click("Shake the pig")
    wait(5s)
    if is_cut_short { tab.click("Skip to the end") } else { wait(15s) }
    expect (results(tab), traces(tab)) == skipped
  }
}

test "a trial ends in the same way however often Fast is switched" {
  set_time_limit(180s)
  var rng = random.new(1)
  tab = open_tab("/")
  draw_knife_edge(tab)
  run_trial(tab)
  skipped = (results(tab), traces(tab))

  for rate in [4, 9] {
    tab.set_frame_rate(rate)
    tab.click("Shake the pig")
    for _ in 0..40 {
      tab.press("f")
      wait(Duration.from_ms(rng.below(900)))
    }

    expect (results(tab), traces(tab)) == skipped
  }
}

// It leaves the pig at 0.75 seconds, and falls for 1.03.
test "the first coin lands at the same time on a slow screen and a fast one" {
  set_time_limit(120s)
  tab = open_tab("/")
  tab.set_frame_rate(each(25, 144))
  tab.click("Shake the pig")
  wait(1.7s)
  expect totals(tab) == "$0.00 $0.00 $0.00 $1.00"
  wait(200ms)
  expect totals(tab) == "$0.00 $0.00 $0.25 $0.75"
}

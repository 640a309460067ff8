import test_tabs { BrowserTab, css, open_tab, wait }
import ./helpers { drag, draw_slope, open_level, run_trial, shows, totals }

with test_tabs

fn stars_on_first_tab(tab: BrowserTab) -> Int { tab.count(css("[role=tab]:first-child .earned")) }

test "a trial that's watched to its end earns its stars, and leads to the next level" {
  tab = open_tab("/")
  tab.set_frame_rate(5)
  draw_slope(tab)
  tab.click("Shake the pig")
  expect not tab.is_visible("Next level")
  wait(9s)
  expect tab.has_text(css("h3"), "Perfect, and thrifty!") and stars_on_first_tab(tab) == 3
  tab.click("Next level")
  expect tab.texts(css("h2")) == ["2. Mind the gap"]
}

test "a winning trial earns its stars when it's left for another level" {
  quarter_path = 0xc5a4d9  // The paper shows through a single path.
  tab = open_tab("/")
  tab.set_frame_rate(5)
  draw_slope(tab)
  tab.click("Shake the pig")
  wait(2s)
  under_the_pig = List.filled_by(20, i => 230.0 + F64(i))
  expect under_the_pig.any(x => shows(tab, x, 145, quarter_path))

  open_level(tab, 2)
  expect stars_on_first_tab(tab) == 3 and tab.count(css("[role=tab] .earned")) == 3
  expect totals(tab) == "$0.00 $0.00 $0.00 $1.50"
  expect not under_the_pig.any(x => shows(tab, x, 145, quarter_path))
  tab.reload()
  expect stars_on_first_tab(tab) == 3
}

// Watched to the end, these rails earn 0, 2, 0, 3 and 2 stars.
test "whenever a trial is left, its level keeps the best stars so far, and no other gets any" {
  set_time_limit(120s)
  watched = each(0s, 3s, 5s)
  tab = open_tab("/")
  tab.set_frame_rate(4)
  for (x, y, best) in [(400, 330, 0), (130, 260, 2), (400, 330, 2), (210, 290, 3), (130, 260, 3)] {
    drag(tab, F64(x), F64(y), 530, 350)
    tab.click("Shake the pig")
    wait(watched)
    open_level(tab, 2)
    expect stars_on_first_tab(tab) == best and tab.count(css("[role=tab] .earned")) == best

    open_level(tab, 1)
    expect tab.is_visible("Shake the pig") and totals(tab) == "$0.00 $0.00 $0.00 $1.00"
    tab.click("Clear the paper")
  }
}

test "too much ink costs a star, which rubbing out the rail afterward doesn't win back" {
  tab = open_tab("/")
  drag(tab, 130, 260, 530, 350)
  expect tab.texts(css(".ink")) == ["Ink: 410 mm used, 190 left"]
  tab.click("Shake the pig")
  tab.click("Clear the paper")
  expect tab.is_visible("That took 410 mm of ink. Do it with 340 mm for the third star.")
  expect stars_on_first_tab(tab) == 2
}

test "a worse trial gives advice, and doesn't take saved stars away" {
  tab = open_tab("/")
  draw_slope(tab)
  run_trial(tab)
  tab.click("Undo")
  run_trial(tab)
  expect tab.has_text(css(".verdict p"), "4 quarters fell on the floor.")
  tab.reload()
  expect stars_on_first_tab(tab) == 3
}

test "with no gap, the dimes go in with the quarters, and earn nothing" {
  tab = open_tab("/")
  open_level(tab, 2)
  drag(tab, 120, 290, 600, 357)
  run_trial(tab)
  expect totals(tab) == "$1.00 $0.50 $0.00 $0.00" and tab.has_text(css("h3"), "Not yet")
  expect tab.has_text(css(".verdict p"), "5 dimes went in with the quarters.")
  expect has_dime_stacked_at(tab, [650.0, 710.0]) and not has_dime_stacked_at(tab, [336.0, 394.0])
}

fn has_dime_stacked_at(tab: BrowserTab, stacks: [F64]) -> Bool {
  for x in stacks {
    for y in 566..598 by 2 {
      if shows(tab, x, F64(y), 0x3d93dc) { return true }
    }
  }

  false
}

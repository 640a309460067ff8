import test_tabs { open_tab }
import ./colors
import ./helpers { drag, open_level, run_trial, shows, totals }
import ./rules/levels

with test_tabs

test "a newcomer is shown a line to trace, but later solutions have to be asked for" {
  tab = open_tab("/")
  expect shows(tab, 210, 290, colors.ribbon)
  open_level(tab, 2)
  expect not shows(tab, 120, 290, colors.ribbon)
  tab.click("Show a solution to trace")
  expect shows(tab, 120, 290, colors.ribbon)
  open_level(tab, 3)
  expect tab.is_visible("Show a solution to trace")
}

test "tracing a level's solution with a shaky hand sorts every cent" {
  set_time_limit(120s)
  tab = open_tab("/")
  sums = ["1.00", "1.50", "0.64", "0.55", "1.25", "4.60", "4.40", "1.05", "4.64"]
  for index, level in levels.all {
    open_level(tab, index + 1)
    if index > 0 { tab.click("Show a solution to trace") }
    for rail in level.solution {
      (from, to) = (rail.from.place(), rail.to.place())
      drag(tab, from.x + 3.0, from.y - 3.0, to.x - 2.0, to.y + 4.0)
    }

    run_trial(tab)
    expect totals(tab) == "${sums[index]} $0.00 $0.00 $0.00"
  }

  expect tab.is_visible("That was the last pig. You have 27 of the 27 stars.")
}

import test_tabs { css, open_tab, wait }
import ./colors
import ./helpers { drag, has_rail_at, open_level, shown_counts, shows, stars }

with test_tabs

test "the pig hangs over the paper, and the jar has its coin's color" {
  tab = open_tab("/")
  expect shows(tab, 260, 70, colors.pig)
  expect shows(tab, 245, 305, colors.paper)
  expect shows(tab, 630, 521, colors.quarter_tint)
}

test "a jar's label has lettering on it" {
  tab = open_tab("/")
  expect List.filled_by(40, i => 610.0 + F64(i)).any(x => shows(tab, x, 534, colors.quarter_shade))
}

// The coins in the corner stand on y = 94.
test "coins and rails are painted at the sizes that they're judged by" {
  tab = open_tab("/")
  open_level(tab, 9)
  for (x, top) in [(633.0, 76.0), (671.0, 68.0), (718.0, 58.0), (776.0, 46.0), (847.0, 32.0)] {
    expect shows(tab, x, top - 2.0, colors.wallpaper)
      and not shows(tab, x, top + 2.5, colors.wallpaper)
  }

  drag(tab, 100, 205, 300, 205)
  expect [202.0, 204.0, 206.0, 208.0].map(y => has_rail_at(tab, 155, y))
    == [false, true, true, false]
}

test "pressing things at random breaks nothing" {
  set_time_limit(120s)
  open_tab("/").run_random_steps(60)
}

test "README.md's example wins level 2, with the figures that it gives" {
  set_time_limit(120s)
  tab = open_tab("/")
  tab.set_frame_rate(4)
  open_level(tab, 2)
  tab.click("Show a solution to trace")

  // A hand misses the dots by a little.
  drag(tab, 123, 287, 348, 325)
  drag(tab, 383, 323, 598, 360)
  expect tab.texts(css(".ink, .gap")) == ["Ink: 454 mm used, 246 left", "#1 26 mm fits dimes"]

  tab.click("Shake the pig")
  wait(15s)
  expect shown_counts(tab) == ["#1 Went through: 5 dimes Too big: 4 quarters"]
  expect tab.texts(css(".takings, .totals div"))
    == ["$1.50 of $1.50 in the right jars", "Wrong jar $0.00", "Spilled $0.00", "To come $0.00"]
  expect stars(tab) == 3 and tab.has_text(css("h3"), "Perfect, and thrifty!")
}

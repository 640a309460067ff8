import test_tabs { BrowserTab, css, open_tab }
import ./colors
import ./helpers {
  click_with_cut, drag, draw_solution, open_level, point, run_trial, shows, totals,
}

with test_tabs

test "coins do what a gap's label says, down to the last millimeter" {
  tab = open_tab("/")
  open_level(tab, 2)
  drag(tab, 120, 290, 600, 340)
  click_with_cut(tab, 360, 315)
  expect tab.texts(css(".gap")) == ["#1 22 mm fits dimes"]
  expect shows(tab, 386, 348.3, colors.dime_tint)

  for _ in 0..3 { tab.click("Narrow gap 1") }
  expect tab.texts(css(".gap")) == ["#1 19 mm fits dimes"]
  run_trial(tab)
  expect totals(tab) == "$1.50 $0.00 $0.00 $0.00"

  tab.click("Narrow gap 1")
  expect tab.texts(css(".gap")) == ["#1 18 mm fits nothing"]
  run_trial(tab)
  expect totals(tab) == "$1.00 $0.50 $0.00 $0.00"
}

test "a gap that's too wide takes the quarters too" {
  tab = open_tab("/")
  open_level(tab, 2)
  drag(tab, 120, 290, 600, 340)
  tab.click("Cut")
  drag(tab, 330, 312, 390, 318)
  tab.click("Widen gap 1")
  expect tab.texts(css(".gap")) == ["#1 61 mm up to quarters"]
  run_trial(tab)
  expect totals(tab) == "$0.50 $1.00 $0.00 $0.00"
}

test "a gap at a jar's rim is listed, and can be widened until the coins get through" {
  tab = open_tab("/")
  drag(tab, 210, 430, 678, 490)
  run_trial(tab)
  expect totals(tab) == "$0.00 $0.00 $1.00 $0.00"
  expect tab.texts(css(".gap")) == ["#1 23 mm fits nothing", "#2 39 mm fits nothing"]

  for _ in 0..25 { tab.click("Widen gap 2") }
  expect tab.texts(css(".gap"))[1] == "#2 64 mm fits quarters"
  run_trial(tab)
  expect totals(tab) == "$1.00 $0.00 $0.00 $0.00"
}

test "a jar's label doesn't hide the tag of a gap just above it" {
  tab = open_tab("/")
  drag(tab, 560, 490, 700, 490)
  tab.click("Cut")
  drag(tab, 605, 490, 655, 490)

  // The tag has a dot for quarters, which is clear of the label's edge if it's below the gap.
  expect [458.0, 525.0].any(y => shows(tab, 656, y, colors.quarter_tint))
}

// The numbers of the gaps that are lit, in the last level's solution.
fn lit_gaps(tab: BrowserTab) -> List<Int> {
  places = [(275.0, 371.0), (318.0, 250.0), (456.0, 272.0), (619.0, 292.0)]
  [1, 2, 3, 4].filter(number => shows(tab, places[number - 1].0, places[number - 1].1, colors.glow))
}

test "pointing at a tuner, or focusing it, lights its gap and no other" {
  tab = open_tab("/")
  draw_solution(tab, 9)
  expect lit_gaps(tab) == []
  for number in 1..=4 {
    tab.hover(css(".gap:nth-child({number}) strong"))
    expect lit_gaps(tab) == [number]
  }

  tab.focus("Widen gap 1")
  expect lit_gaps(tab) == [1, 4]
  point(tab, 450, 100)
  expect lit_gaps(tab) == [1]
  tab.press("tab")
  expect lit_gaps(tab) == [2]
  tab.focus("Shake the pig")
  expect lit_gaps(tab) == []
}

test "a tuner that goes while it's lit leaves no light on the next to take its number" {
  tab = open_tab("/")
  drag(tab, 100, 200, 200, 200)
  drag(tab, 240, 200, 340, 200)
  tab.hover("Widen gap 1")
  tab.focus("Widen gap 1")
  expect shows(tab, 220, 194, colors.glow)
  tab.press("ctrl+z")
  point(tab, 450, 100)
  tab.press("ctrl+shift+z")
  expect tab.count(css(".gap")) == 1 and not shows(tab, 220, 194, colors.glow)
}

test "the light goes out after a button that had the focus is disabled" {
  tab = open_tab("/")
  drag(tab, 100, 200, 200, 200)
  drag(tab, 273, 200, 340, 200)
  tab.click("Widen gap 1")
  expect tab.is_disabled("Widen gap 1") and shows(tab, 220, 194, colors.glow)
  tab.click(css("h1"))
  expect not shows(tab, 220, 194, colors.glow)
}

// The gaps are really 26.4 and 26.6 mm wide, and a penny is 26.
test "a tuner rounds its gap's width to the nearest millimeter, and says what fits by that" {
  tab = open_tab("/")
  open_level(tab, 3)
  drag(tab, 100, 200, 200, 200)
  drag(tab, 230, 205, 330, 205)
  drag(tab, 100, 300, 200, 300)
  drag(tab, 230, 306, 330, 306)
  expect tab.texts(css(".gap")) == ["#1 26 mm fits dimes", "#2 27 mm up to pennies"]
}

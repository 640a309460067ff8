import test_tabs { BrowserTab, css, open_tab }
import ./colors
import ./helpers {
  click_at, click_with_cut, drag, draw_solution, ink_used, messages, open_level, point, run_trial,
  saved_game, shows, totals, widths,
}

with test_tabs

test "coins do what a gap's label says, down to the last millimeter" {
  tab = open_tab("/")
  open_level(tab, 2)
  drag(tab, 120, 290, 600, 340)
  click_with_cut(tab, 360, 315)
  expect tab.texts(css(".gap")) == ["#1 22 mm fits dimes"]
  expect shows(tab, 386, 348.3, colors.dime_tint)

  for _ in 0..3 { tab.click("Narrow gap 1") }
  expect tab.texts(css(".gap")) == ["#1 19 mm fits dimes"]
  run_trial(tab)
  expect totals(tab) == "$1.50 $0.00 $0.00 $0.00"

  tab.click("Narrow gap 1")
  expect tab.texts(css(".gap")) == ["#1 18 mm fits nothing"]
  run_trial(tab)
  expect totals(tab) == "$1.00 $0.50 $0.00 $0.00"
}

test "a gap that's too wide takes the quarters too" {
  tab = open_tab("/")
  open_level(tab, 2)
  drag(tab, 120, 290, 600, 340)
  tab.click("Cut")
  drag(tab, 330, 312, 390, 318)
  tab.click("Widen gap 1")
  expect tab.texts(css(".gap")) == ["#1 61 mm up to quarters"]
  run_trial(tab)
  expect totals(tab) == "$0.50 $1.00 $0.00 $0.00"
}

test "a gap at a jar's rim is listed, and can be widened until the coins get through" {
  tab = open_tab("/")
  drag(tab, 210, 430, 678, 490)
  run_trial(tab)
  expect totals(tab) == "$0.00 $0.00 $1.00 $0.00"
  expect tab.texts(css(".gap")) == ["#1 23 mm fits nothing", "#2 39 mm fits nothing"]

  for _ in 0..25 { tab.click("Widen gap 2") }
  expect tab.texts(css(".gap"))[1] == "#2 64 mm fits quarters"
  run_trial(tab)
  expect totals(tab) == "$1.00 $0.00 $0.00 $0.00"
}

test "pressing Widen again widens the same gap, even with another just below it" {
  tab = open_tab("/")
  drag(tab, 100, 200, 350, 200)
  drag(tab, 100, 400, 350, 400)
  click_with_cut(tab, 221, 200)
  drag(tab, 200, 400, 240, 400)
  expect widths(tab) == ["40 mm", "22 mm"]
  for _ in 0..6 { tab.click("Widen gap 2") }
  expect widths(tab) == ["40 mm", "28 mm"]
}

fn listed_width(tab: BrowserTab, position: Int) -> Int {
  widths(tab)[position].cut(' ').0.to_int() else panic("a width")
}

test "however three gaps are stacked, each press of a button changes its own gap by 1 mm" {
  set_time_limit(120s)
  tab = open_tab("/")
  stagger = each(-1.0, 0.0, 1.0)
  for row, (from, to) in [(130.0, 310.0), (310.0, 130.0), (130.0, 310.0)] {
    (x, y, half) = (220.0 + F64(row) * stagger, F64(200 + row * 100), F64(10 + row * 10))
    tab.press("d")
    drag(tab, from, y, to, y)
    tab.press("c")
    drag(tab, x - half, y, x + half, y)
  }

  for (button, change) in [("Widen", 1), ("Narrow", -1)] {
    for position in 0..3 {
      start = listed_width(tab, position)
      for presses in 1..=3 {
        tab.click("{button} gap {position + 1}")
        expect listed_width(tab, position) == start + presses * change
      }
    }
  }
}

test "a jar's label doesn't hide the tag of a gap just above it" {
  tab = open_tab("/")
  drag(tab, 560, 490, 700, 490)
  tab.click("Cut")
  drag(tab, 605, 490, 655, 490)

  // The tag has a dot for quarters, which is clear of the label's edge if it's below the gap.
  expect [458.0, 525.0].any(y => shows(tab, 656, y, colors.quarter_tint))
}

// The numbers of the gaps that are lit, in the last level's solution.
fn lit_gaps(tab: BrowserTab) -> List<Int> {
  places = [(275.0, 371.0), (318.0, 250.0), (456.0, 272.0), (619.0, 292.0)]
  [1, 2, 3, 4].filter(number => shows(tab, places[number - 1].0, places[number - 1].1, colors.glow))
}

test "pointing at a tuner, or focusing it, lights its gap and no other" {
  tab = open_tab("/")
  draw_solution(tab, 9)
  expect lit_gaps(tab) == []
  for number in 1..=4 {
    tab.hover(css(".gap:nth-child({number}) strong"))
    expect lit_gaps(tab) == [number]
  }

  tab.focus("Widen gap 1")
  expect lit_gaps(tab) == [1, 4]
  point(tab, 450, 100)
  expect lit_gaps(tab) == [1]
  tab.press("tab")
  expect lit_gaps(tab) == [2]
  tab.focus("Shake the pig")
  expect lit_gaps(tab) == []
}

test "a tuner that goes while it's lit leaves no light on the next to take its number" {
  tab = open_tab("/")
  drag(tab, 100, 200, 200, 200)
  drag(tab, 240, 200, 340, 200)
  tab.hover("Widen gap 1")
  tab.focus("Widen gap 1")
  expect shows(tab, 220, 194, colors.glow)
  tab.press("ctrl+z")
  point(tab, 450, 100)
  tab.press("ctrl+shift+z")
  expect tab.count(css(".gap")) == 1 and not shows(tab, 220, 194, colors.glow)
}

test "the light goes out after a button that had the focus is disabled" {
  tab = open_tab("/")
  drag(tab, 100, 200, 200, 200)
  drag(tab, 273, 200, 340, 200)
  tab.click("Widen gap 1")
  expect tab.is_disabled("Widen gap 1") and shows(tab, 220, 194, colors.glow)
  tab.click(css("h1"))
  expect not shows(tab, 220, 194, colors.glow)
}

const lost_tag = "That would take away this gap's tag. Use Move to go further."

// Gap 3 lies between the second and third rails, and the first rail's end is nearly in its way.
test "a Widen that would lose its gap is refused, and never passes to another gap" {
  set_time_limit(120s)
  tab = open_tab("/")
  open_level(tab, 8)
  drag(tab, 138, 163, 228, 186)
  drag(tab, 260, 186, 415, 199)
  drag(tab, 227, 231, 393, 336)
  drag(tab, 509, 428, 625, 454)
  expect widths(tab) == ["41 mm", "28 mm", "52 mm", "59 mm", "44 mm"]

  tab.click("Widen gap 3")
  saved = saved_game(tab)
  expect not tab.has_text(css("body"), lost_tag)
  for _ in 0..3 {
    tab.click("Widen gap 3")
    expect widths(tab) == ["41 mm", "29 mm", "53 mm", "59 mm", "44 mm"]
    expect tab.has_text(css("body"), lost_tag) and saved_game(tab) == saved
  }
}

// The rails are parallel, so there's a gap at each end, until one end is the narrower.
test "the last tuner stays under the hand when the gap before it loses its tag" {
  set_time_limit(120s)
  tab = open_tab("/")
  drag(tab, 300, 200, 400, 200)
  drag(tab, 100, 234, 500, 234)
  expect widths(tab) == ["30 mm", "30 mm"]
  place = tab.bounding_box("Narrow gap 2")
  tab.focus("Narrow gap 2")
  for _ in 0..8 { tab.press("enter") }
  expect tab.texts(css(".gap")) == ["#1 22 mm fits nothing"]
  expect tab.bounding_box("Narrow gap 1") == place and shows(tab, 406, 222, colors.glow)

  run_trial(tab)
  expect tab.bounding_box(css(".counts .entry")).x == tab.bounding_box(css(".gap")).x
}

// The gaps are really 26.4 and 26.6 mm wide, and a penny is 26.
test "a tuner rounds its gap's width to the nearest millimeter, and says what fits by that" {
  tab = open_tab("/")
  open_level(tab, 3)
  drag(tab, 100, 200, 200, 200)
  drag(tab, 230, 205, 330, 205)
  drag(tab, 100, 300, 200, 300)
  drag(tab, 230, 306, 330, 306)
  expect tab.texts(css(".gap")) == ["#1 26 mm fits dimes", "#2 27 mm up to pennies"]
}

test "a Widen that would leave a rail under 8 mm is refused, and is no step for Undo" {
  tab = open_tab("/")
  drag(tab, 300, 140, 300, 150)
  drag(tab, 200, 200, 400, 200)
  expect widths(tab) == ["46 mm"] and ink_used(tab) == 210
  for _ in 0..2 { tab.click("Widen gap 1") }
  expect widths(tab) == ["48 mm"] and ink_used(tab) == 208 and messages(tab) == []

  saved = saved_game(tab)
  tab.click("Widen gap 1")
  expect widths(tab) == ["48 mm"] and ink_used(tab) == 208 and saved_game(tab) == saved
  expect messages(tab) == ["That rail can't get any shorter."]
  tab.click("Undo")
  expect widths(tab) == ["47 mm"] and ink_used(tab) == 209
}

test "a Widen that would take a rail off the paper is refused" {
  tab = open_tab("/")
  drag(tab, 300, 140, 400, 140)
  drag(tab, 100, 174, 500, 174)
  expect widths(tab) == ["30 mm", "30 mm"] and ink_used(tab) == 500

  saved = saved_game(tab)
  tab.click("Widen gap 1")
  expect widths(tab) == ["30 mm", "30 mm"] and ink_used(tab) == 500 and saved_game(tab) == saved
  expect messages(tab) == ["Rails have to stay on the paper."]
}

test "a tuner moves the higher of two ends, though both rails were drawn from their lower ends" {
  tab = open_tab("/")
  open_level(tab, 2)
  drag(tab, 350, 322, 120, 290)
  drag(tab, 600, 357, 380, 326)
  expect widths(tab) == ["26 mm"] and ink_used(tab) == 454
  for _ in 0..10 { tab.click("Widen gap 1") }
  expect widths(tab) == ["36 mm"] and ink_used(tab) == 445
  tab.click("Erase")
  click_at(tab, 235, 306)
  expect ink_used(tab) == 222
}

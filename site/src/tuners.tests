import test_tabs { BrowserTab, css, open_tab }
import ./colors
import ./helpers {
  click_at, click_with_cut, drag, draw_narrow_gap, ink_used, messages, open_level, run_trial,
  saved_game, shown_counts, shows, widths,
}

with test_tabs

test "pressing Widen again widens the same gap, even with another just below it" {
  tab = open_tab("/")
  drag(tab, 100, 200, 350, 200)
  drag(tab, 100, 400, 350, 400)
  click_with_cut(tab, 221, 200)
  drag(tab, 200, 400, 240, 400)
  expect widths(tab) == ["40 mm", "22 mm"]
  for _ in 0..6 { tab.click("Widen gap 2") }
  expect widths(tab) == ["40 mm", "28 mm"]
}

fn listed_width(tab: BrowserTab, number: Int) -> Int {
  widths(tab)[number - 1].cut(' ').0.to_int() else panic("a width")
}

test "however three gaps are stacked, each press of a button changes its own gap by 1 mm" {
  set_time_limit(120s)
  tab = open_tab("/")
  stagger = each(-1.0, 0.0, 1.0)
  for row, (from, to) in [(130.0, 310.0), (310.0, 130.0), (130.0, 310.0)] {
    (x, y, half) = (220.0 + F64(row) * stagger, F64(200 + row * 100), F64(10 + row * 10))
    tab.press("d")
    drag(tab, from, y, to, y)
    tab.press("c")
    drag(tab, x - half, y, x + half, y)
  }

  for (button, change) in [("Widen", 1), ("Narrow", -1)] {
    for number in 1..=3 {
      start = listed_width(tab, number)
      for presses in 1..=3 {
        tab.click("{button} gap {number}")
        expect listed_width(tab, number) == start + presses * change
      }
    }
  }
}

test "a tuner moves the higher of two ends, though both rails were drawn from their lower ends" {
  tab = open_tab("/")
  open_level(tab, 2)
  drag(tab, 350, 322, 120, 290)
  drag(tab, 600, 357, 380, 326)
  expect widths(tab) == ["26 mm"] and ink_used(tab) == 454
  for _ in 0..10 { tab.click("Widen gap 1") }
  expect widths(tab) == ["36 mm"] and ink_used(tab) == 445
  tab.click("Erase")
  click_at(tab, 235, 306)
  expect ink_used(tab) == 222
}

test "a Widen that would leave a rail under 8 mm is refused, and is no step for Undo" {
  tab = open_tab("/")
  drag(tab, 300, 140, 300, 150)
  drag(tab, 200, 200, 400, 200)
  expect widths(tab) == ["46 mm"] and ink_used(tab) == 210
  for _ in 0..2 { tab.click("Widen gap 1") }
  expect widths(tab) == ["48 mm"] and ink_used(tab) == 208 and messages(tab) == []

  saved = saved_game(tab)
  tab.click("Widen gap 1")
  expect widths(tab) == ["48 mm"] and ink_used(tab) == 208 and saved_game(tab) == saved
  expect messages(tab) == ["That rail can't get any shorter."]
  tab.click("Undo")
  expect widths(tab) == ["47 mm"] and ink_used(tab) == 209
}

test "a Widen that would take a rail off the paper is refused" {
  tab = open_tab("/")
  drag(tab, 300, 140, 400, 140)
  drag(tab, 100, 174, 500, 174)
  expect widths(tab) == ["30 mm", "30 mm"] and ink_used(tab) == 500

  saved = saved_game(tab)
  tab.click("Widen gap 1")
  expect widths(tab) == ["30 mm", "30 mm"] and ink_used(tab) == 500 and saved_game(tab) == saved
  expect messages(tab) == ["Rails have to stay on the paper."]
}

const lost_tag = "That would take away this gap's tag. Use Move to go further."

// Gap 3 lies between the second and third rails, and the first rail's end is nearly in its way.
test "a Widen that would lose its gap is refused, and never passes to another gap" {
  set_time_limit(120s)
  tab = open_tab("/")
  open_level(tab, 8)
  drag(tab, 138, 163, 228, 186)
  drag(tab, 260, 186, 415, 199)
  drag(tab, 227, 231, 393, 336)
  drag(tab, 509, 428, 625, 454)
  expect widths(tab) == ["41 mm", "28 mm", "52 mm", "59 mm", "44 mm"]

  tab.click("Widen gap 3")
  saved = saved_game(tab)
  expect not tab.has_text(css("body"), lost_tag)
  for _ in 0..3 {
    tab.click("Widen gap 3")
    expect widths(tab) == ["41 mm", "29 mm", "53 mm", "59 mm", "44 mm"]
    expect tab.has_text(css("body"), lost_tag) and saved_game(tab) == saved
  }
}

// The rails are parallel, so there's a gap at each end, until one end is the narrower.
test "the last tuner stays under the hand when the gap before it loses its tag" {
  set_time_limit(120s)
  tab = open_tab("/")
  drag(tab, 300, 200, 400, 200)
  drag(tab, 100, 234, 500, 234)
  expect widths(tab) == ["30 mm", "30 mm"]
  box = tab.bounding_box("Narrow gap 2")
  tab.focus("Narrow gap 2")
  for _ in 0..8 { tab.press("enter") }
  expect tab.texts(css(".gap")) == ["#1 22 mm fits nothing"]
  expect tab.bounding_box("Narrow gap 1") == box and shows(tab, 406, 222, colors.glow)

  run_trial(tab)
  expect tab.bounding_box(css(".counts .entry")).x == tab.bounding_box(css(".gap")).x
}

test "a gap that was tuned past another has the same number when the trial's rails return" {
  tab = open_tab("/")
  draw_narrow_gap(tab)
  drag(tab, 300, 160, 339, 160)
  drag(tab, 379, 160, 420, 160)
  for _ in 0..4 { tab.click("Widen gap 2") }
  run_trial(tab)
  at_the_end: List<Text> = [
    "#1 Nothing reached it.",
    "#2 Went through: 5 dimes Too big: 4 quarters",
  ]
  expect shown_counts(tab) == at_the_end

  drag(tab, 700, 200, 750, 200)
  expect shown_counts(tab)
    == ["#1 Went through: 5 dimes Too big: 4 quarters", "#2 Nothing reached it."]
  tab.click("Widen gap 2")
  for _ in 0..2 { tab.click("Undo") }
  expect shown_counts(tab) == at_the_end
}

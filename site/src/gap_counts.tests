import random
import test_tabs { BoundingBox, BrowserTab, css, open_tab, role, wait }
import ./helpers {
  click_at, click_with_cut, drag, draw_narrow_gap, draw_solution, draw_steep_gap, open_level, point,
  run_trial, shown_advice, shown_counts, widths,
}

with test_tabs

const all_too_big = "Too big: 5 dimes, 4 quarters"

fn is_marked(tab: BrowserTab) -> Bool {
  tab.texts(css(".counts .outdated")) == ["From before your changes"]
}

test "counts and advice come when a trial ends, watched or skipped, and go at the next shake" {
  set_time_limit(120s)
  tab = open_tab("/")
  tab.set_frame_rate(4)
  draw_steep_gap(tab)
  for is_skipped in [false, true] {
    tab.click("Shake the pig")
    wait(3s)
    expect shown_counts(tab) == [] and shown_advice(tab) == []
    if is_skipped { tab.click("Skip to the end") } else { wait(9s) }
    expect shown_counts(tab) == ["#1 Skipped: 5 dimes Too big: 4 quarters"] and not is_marked(tab)
    expect shown_advice(tab) == [
      "a dime. It skipped gap 1, and went in with the quarters.",
      "Slow it down, or widen gap 1.",
    ]
  }

  expect tab.is_visible(role(:region, "What happened at each gap"))
  expect tab.attribute(css(".counts li b"), "aria-label") == "Gap 1"
}

test "the last level's solution has counts at each gap, until the level is left" {
  tab = open_tab("/")
  draw_solution(tab, 9)
  run_trial(tab)
  expect widths(tab) == ["21 mm", "34 mm", "39 mm", "55 mm"]
  expect shown_counts(tab) == [
    "#1 Went through: 4 dimes Too big: 4 pennies",
    "#2 Went through: 4 dimes, 4 pennies Too big: 4 nickels, 4 quarters, 3 dollars",
    "#3 Went through: 4 nickels Too big: 4 quarters, 3 dollars",
    "#4 Went through: 4 quarters Too big: 3 dollars",
  ]

  open_level(tab, 8)
  open_level(tab, 9)
  expect shown_counts(tab) == []
}

test "counts follow their gap during a stroke, and a shake counts only the rails that are drawn" {
  tab = open_tab("/")
  draw_narrow_gap(tab)
  run_trial(tab)
  point(tab, 30, 200)
  tab.pointer_down()
  expect not is_marked(tab)
  point(tab, 60, 200)
  expect shown_counts(tab) == ["#2 {all_too_big}"] and is_marked(tab)

  key = each("escape", "s")
  for _ in 0..2 { tab.press(key) }
  tab.pointer_up()
  expect shown_counts(tab) == ["#1 {all_too_big}"] and not is_marked(tab)
  drag(tab, 30, 200, 60, 200)
  expect shown_counts(tab) == ["#2 {all_too_big}"]
}

test "counts return with a rail that's erased, and drawn again from its other end" {
  tab = open_tab("/")
  draw_narrow_gap(tab)
  run_trial(tab)
  tab.click("Erase")
  click_at(tab, 235, 306)
  expect shown_counts(tab) == []
  tab.click("Draw")
  drag(tab, 350, 322, 120, 290)
  expect shown_counts(tab) == ["#1 {all_too_big}"] and not is_marked(tab)
}

test "the board and the last level's counts fit a window of 1280 by 800" {
  tab = open_tab("/")
  tab.resize(1280, 800)
  draw_solution(tab, 9)
  run_trial(tab)
  for part in ["header", "canvas", ".counts"] {
    box = tab.bounding_box(css(part))
    expect box.y >= 0.0 and box.y + box.height <= 800.0 and box.x + box.width <= 1280.0
  }
}

fn board_and_buttons(tab: BrowserTab) -> List<BoundingBox> {
  labels = [1, 2, 3, 4].flat_map(number => ["Narrow gap {number}", "Widen gap {number}"])
  labels.map(label => tab.bounding_box(label)) + [tab.bounding_box(css("canvas"))]
}

test "counts that come and go move neither the board nor a button, even at the foot of the page" {
  set_time_limit(120s)
  (width, height) = each((1280, 800), (900, 560), (360, 1000), (320, 900))
  tab = open_tab("/")
  draw_solution(tab, 9)
  tab.resize(width, height)
  at_the_top = board_and_buttons(tab)
  for _ in 0..2 { tab.press("s") }
  expect shown_counts(tab).size == 4 and board_and_buttons(tab) == at_the_top
  expect not tab.overflows_horizontally(css("html, .gaps, .counts"))

  tab.scroll_by(css("html"), 0, 2000)
  wait(100ms)
  at_the_foot = board_and_buttons(tab)
  expect width == 1280 or at_the_foot != at_the_top

  // Scrolling makes the page no longer.
  tab.scroll_by(css("html"), 0, 2000)
  expect board_and_buttons(tab) == at_the_foot

  tab.press("s")
  expect shown_counts(tab) == [] and board_and_buttons(tab) == at_the_foot
}

// The trial's gap is the only one that's ever 16 mm wide, so the tuners say which it is.
test "through random changes, counts and advice point to the trial's gap or to none" {
  set_time_limit(180s)
  var rng = random.new(each(1, 2)), numbers = Set<Int?>()
  tab = open_tab("/")
  draw_narrow_gap(tab)
  run_trial(tab)
  for step in 0..24 {
    tuners = tab.count(css(".gap"))
    y = F64(150 + step % 8 * 45)
    match rng.below(4) {
      // These two lead back to the trial's gap, once it's been undone or changed.
      _ if tuners == 0 => tab.press("ctrl+shift+z")
      _ if not tab.is_visible("16 mm") => tab.press("ctrl+z")
      0 | 1 => drag(tab, 30, y, 40, y)
      2 => tab.click("Widen gap {rng.below(tuners) + 1}")
      else => tab.press("ctrl+z")
    }

    number = widths(tab).find("16 mm").map(index => index + 1)
    _ = numbers.add(number)
    (counts, name): (List<Text>, Text) = match number {
      some(present) => (["#{present} {all_too_big}"], "gap {present}")
      none => ([], "a gap that you've changed")
    }

    expect shown_counts(tab) == counts and shown_advice(tab)[1] == "Widen {name} to over 18 mm."
  }

  expect numbers.size >= 3 and numbers.has(none)
}

const skipped_dimes = "Skipped: 5 dimes Too big: 4 quarters"

// The gap is a step down, which measures 26 mm from either rail's end.
fn after_a_trial_on_a_step() -> BrowserTab {
  tab = open_tab("/")
  open_level(tab, 2)
  drag(tab, 120, 290, 350, 322)
  drag(tab, 349, 352, 600, 357)
  run_trial(tab)
  expect widths(tab) == ["26 mm"] and shown_counts(tab) == ["#1 {skipped_dimes}"]
  tab
}

test "a step's counts and advice return when its upper rail is erased and drawn again" {
  tab = after_a_trial_on_a_step()
  tab.click("Erase")
  click_at(tab, 235, 306)
  expect shown_counts(tab) == []
  tab.click("Draw")
  drag(tab, 120, 290, 350, 322)
  expect shown_counts(tab) == ["#1 {skipped_dimes}"] and tab.count(css(".outdated")) == 0
  expect shown_advice(tab)[1] == "Slow it down, or widen gap 1."
}

test "a step keeps its counts, under its new number, when its upper rail is cut far from it" {
  tab = after_a_trial_on_a_step()
  click_with_cut(tab, 170, 297)
  expect widths(tab) == ["22 mm", "26 mm"]
  expect shown_counts(tab) == ["#2 {skipped_dimes}"] and tab.is_visible(css(".verdict .outdated"))
  expect shown_advice(tab)[1] == "Slow it down, or widen gap 2."
}

// Rounding the cut's ends to the nearest would shift the line from the jar's rim to the rail.
test "a gap at a jar's rim keeps its counts when its rail is cut" {
  tab = open_tab("/")
  drag(tab, 70, 480, 630, 420)
  run_trial(tab)
  expect widths(tab) == ["66 mm", "66 mm"] and shown_counts(tab).size == 2
  click_with_cut(tab, 518, 432)
  expect widths(tab) == ["66 mm", "22 mm", "66 mm"]
  expect shown_counts(tab).map(entry => entry.first_bytes(2)) == ["#1", "#3"]
}

import test_tabs { BrowserTab, css, open_tab, wait }
import ./colors
import ./helpers {
  drag, draw_cup, draw_narrow_gap, draw_slope, draw_solution, open_level, results, run_trial,
  shown_advice, shown_counts, shows, stars, totals, widths,
}

with test_tabs

fn stars_on_first_tab(tab: BrowserTab) -> Int { tab.count(css("[role=tab]:first-child .earned")) }

test "a trial that's watched to its end earns its stars, and leads to the next level" {
  tab = open_tab("/")
  tab.set_frame_rate(5)
  draw_slope(tab)
  tab.click("Shake the pig")
  expect not tab.is_visible("Next level")
  wait(9s)
  expect tab.has_text(css("h3"), "Perfect, and thrifty!") and stars_on_first_tab(tab) == 3
  tab.click("Next level")
  expect tab.texts(css("h2")) == ["2. Mind the gap"]
}

test "a winning trial earns its stars when it's left for another level" {
  tab = open_tab("/")
  tab.set_frame_rate(5)
  draw_slope(tab)
  tab.click("Shake the pig")
  wait(2s)
  under_the_pig = List.filled_by(20, i => 230.0 + F64(i))
  expect under_the_pig.any(x => shows(tab, x, 145, colors.lone_quarter_path))

  open_level(tab, 2)
  expect stars_on_first_tab(tab) == 3 and tab.count(css("[role=tab] .earned")) == 3
  expect totals(tab) == "$0.00 $0.00 $0.00 $1.50"
  expect not under_the_pig.any(x => shows(tab, x, 145, colors.lone_quarter_path))
  tab.reload()
  expect stars_on_first_tab(tab) == 3
}

// Watched to the end, these rails earn 0, 2, 0, 3 and 2 stars.
test "whenever a trial is left, its level keeps the best stars so far, and no other gets any" {
  set_time_limit(120s)
  watched = each(0s, 3s, 5s)
  tab = open_tab("/")
  tab.set_frame_rate(4)
  for (x, y, best) in [(400, 330, 0), (130, 260, 2), (400, 330, 2), (210, 290, 3), (130, 260, 3)] {
    drag(tab, F64(x), F64(y), 530, 350)
    tab.click("Shake the pig")
    wait(watched)
    open_level(tab, 2)
    expect stars_on_first_tab(tab) == best and tab.count(css("[role=tab] .earned")) == best

    open_level(tab, 1)
    expect tab.is_visible("Shake the pig") and totals(tab) == "$0.00 $0.00 $0.00 $1.00"
    tab.click("Clear the paper")
  }
}

test "too much ink costs a star, which rubbing out the rail afterward doesn't win back" {
  tab = open_tab("/")
  drag(tab, 130, 260, 530, 350)
  expect tab.texts(css(".ink")) == ["Ink: 410 mm used, 190 left"]
  tab.click("Shake the pig")
  tab.click("Clear the paper")
  expect tab.is_visible("That took 410 mm of ink. Do it with 340 mm for the third star.")
  expect stars_on_first_tab(tab) == 2
}

test "a worse trial gives advice, and doesn't take saved stars away" {
  tab = open_tab("/")
  draw_slope(tab)
  run_trial(tab)
  tab.click("Undo")
  run_trial(tab)
  expect tab.has_text(css(".story"), "a quarter. It fell on the floor.")
  tab.reload()
  expect stars_on_first_tab(tab) == 3
}

test "with no gap, the dimes go in with the quarters, and earn nothing" {
  tab = open_tab("/")
  open_level(tab, 2)
  drag(tab, 120, 290, 600, 357)
  run_trial(tab)
  expect totals(tab) == "$1.00 $0.50 $0.00 $0.00" and tab.has_text(css("h3"), "Not yet")
  expect tab.has_text(css(".story"), "a dime. It went in with the quarters.")
  expect has_dime_stacked_at(tab, [650.0, 710.0]) and not has_dime_stacked_at(tab, [336.0, 394.0])
}

fn has_dime_stacked_at(tab: BrowserTab, stacks: [F64]) -> Bool {
  for x in stacks {
    for y in 566..598 by 2 {
      if shows(tab, x, F64(y), colors.dime_tint) { return true }
    }
  }

  false
}

// Looks under level 2's pig for the dark edge of a bold path.
fn has_bold_path(tab: BrowserTab, edge: Int) -> Bool {
  List.filled_by(30, i => 135.0 + F64(i)).any(x => shows(tab, x, 200, edge))
}

test "a gap that's too narrow for the dimes is to be widened, and then there's no advice" {
  tab = open_tab("/")
  draw_narrow_gap(tab)
  run_trial(tab)
  expect shown_counts(tab) == ["#1 Too big: 5 dimes, 4 quarters"]
  expect shown_advice(tab) == [
    "a dime. It was too big for gap 1, and went in with the quarters.",
    "Widen gap 1 to over 18 mm.",
  ]

  expect has_bold_path(tab, colors.dime_shade)

  for _ in 0..6 { tab.click("Widen gap 1") }
  run_trial(tab)
  expect shown_counts(tab) == ["#1 Went through: 5 dimes Too big: 4 quarters"]
  expect stars(tab) == 3 and shown_advice(tab) == []
  expect not has_bold_path(tab, colors.dime_shade) and not has_bold_path(tab, colors.quarter_shade)
}

test "counts and advice follow a gap's number, leave it once it's changed, and return with Undo" {
  tab = open_tab("/")
  draw_narrow_gap(tab)
  run_trial(tab)
  at_the_end = (tab.texts(css(".gaps")), results(tab))
  expect tab.count(css(".outdated")) == 0

  drag(tab, 30, 200, 60, 200)
  expect widths(tab) == ["26 mm", "16 mm"]
  expect shown_counts(tab) == ["#2 Too big: 5 dimes, 4 quarters"]
  expect tab.texts(css(".outdated")) == ["From before your changes", "From before your changes"]
  expect shown_advice(tab) == [
    "a dime. It was too big for gap 2, and went in with the quarters.",
    "Widen gap 2 to over 18 mm.",
  ]

  tab.click("Widen gap 2")
  expect shown_counts(tab) == [] and tab.count(css(".verdict .outdated")) == 1
  expect shown_advice(tab) == [
    "a dime. It was too big for a gap that you've changed, and went in with the quarters.",
    "Widen a gap that you've changed to over 18 mm.",
  ]

  for _ in 0..2 { tab.click("Undo") }
  expect (tab.texts(css(".gaps")), results(tab)) == at_the_end
  tab.click("Redo")
  run_trial(tab)
  expect shown_counts(tab) == ["#1 Nothing reached it.", "#2 Too big: 5 dimes, 4 quarters"]
}

test "a gap that drops the quarters in with the dimes is to be narrowed" {
  tab = open_tab("/")
  open_level(tab, 2)
  drag(tab, 120, 290, 330, 319)
  drag(tab, 396, 328, 600, 357)
  run_trial(tab)
  expect shown_counts(tab) == ["#1 Went through: 5 dimes, 4 quarters"]
  expect shown_advice(tab) == [
    "a quarter. It went through gap 1, and went in with the dimes.",
    "Narrow gap 1 to under 48 mm.",
  ]

  expect has_bold_path(tab, colors.quarter_shade) and not has_bold_path(tab, colors.dime_shade)
  tab.click("dime 18 mm")
  expect not has_bold_path(tab, colors.quarter_shade) and not has_bold_path(tab, colors.dime_shade)
  tab.click("quarter 48 mm")
  expect has_bold_path(tab, colors.quarter_shade)
}

test "quarters that are wedged in a funnel are told of both ways out" {
  tab = open_tab("/")
  drag(tab, 160, 320, 223, 400)
  drag(tab, 320, 320, 257, 400)
  run_trial(tab)
  expect totals(tab) == "$0.00 $0.00 $1.00 $0.00" and shown_counts(tab) == ["#1 Jammed: 2 quarters"]
  expect shown_advice(tab) == [
    "a quarter. It jammed at gap 1, and got stuck.",
    "Widen gap 1 to over 48 mm to let it through, "
      + "or else narrow that gap or lower its far side to let it roll on.",
  ]
}

test "a coin that meets no gap is sent out of its cup, or toward its jar" {
  tab = open_tab("/")
  draw_cup(tab)
  run_trial(tab)
  expect shown_advice(tab)
    == ["a quarter. It got stuck.", "It needs a steeper slope or a way out, at its cross."]
  tab.click("Clear the paper")
  run_trial(tab)
  expect shown_advice(tab) == ["a quarter. It fell on the floor.", "Its jar is further right."]
}

test "a quarter that stops beside a gap that it fits needs a way out, and not a wider gap" {
  tab = open_tab("/")
  drag(tab, 60, 380, 60, 400)
  drag(tab, 60, 400, 280, 370)
  run_trial(tab)
  expect widths(tab)[1] == "56 mm"
  expect shown_counts(tab)[1] == "#2 Jammed: 2 quarters"
  expect shown_advice(tab) == [
    "a quarter. It jammed at gap 2, and got stuck.",
    "It needs a steeper slope or a way out, at its cross.",
  ]
}

test "of two gaps where a dime jams, the one that it doesn't fit is to be widened" {
  tab = open_tab("/")
  open_level(tab, 2)
  drag(tab, 110, 280, 70, 380)
  drag(tab, 85, 390, 190, 320)
  run_trial(tab)
  expect widths(tab) == ["66 mm", "14 mm"]
  expect shown_advice(tab)[0] == "a dime. It jammed at gap 2, jammed at gap 1, and got stuck."
  expect shown_advice(tab)[1].starts_with("Widen gap 2 to over 18 mm to let it through")

  // The remedy goes by the width that the gap had in the trial.
  for _ in 0..5 { tab.click("Widen gap 2") }
  expect widths(tab)[1] == "19 mm"
  expect shown_advice(tab)[1].starts_with("Widen a gap that you've changed to over 18 mm to let")
}

test "eight coins of twelve earn one star, and no way on to the next level" {
  tab = open_tab("/")
  open_level(tab, 3)
  drag(tab, 800, 300, 600, 328)
  drag(tab, 572, 332, 240, 378)
  run_trial(tab)
  expect totals(tab) == "$0.60 $0.04 $0.00 $0.00"
  expect tab.texts(css("tbody tr"))
    == ["dime 18 mm 4/4 0 0", "penny 26 mm 0/4 4 0", "nickel 36 mm 4/4 0 0"]
  expect stars(tab) == 1 and tab.has_text(css("h3"), "Nearly there")
  expect not tab.is_visible("Next level")
  expect tab.texts(css(".story, .remedy")) == [
    "The first coin to go astray was a penny. It was too big for gap 1, and went in with the nickels.",
    "Its jar is further right.",
  ]
}

test "winning the last level first says how few of the stars have been earned" {
  tab = open_tab("/")
  draw_solution(tab, 9)
  run_trial(tab)
  expect tab.has_text(css("h3"), "Perfect, and thrifty!")
  expect tab.is_visible("That was the last pig. You have 3 of the 27 stars.")
}

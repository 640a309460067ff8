import ./grid { line }

// From left to right, its gaps are 20, 30 and 40 mm wide.
fn three_gaps() -> Layout {
  rails = [
    line(100, 200, 200, 200), line(224, 200, 324, 200), line(358, 200, 458, 200),
    line(502, 200, 602, 200),
  ]
  Layout(rails, 900)
}

fn listed(seats: [Numbered?]) -> Text {
  seats
    .map(seated => seated.map(shown => "{mark(shown.number)} {shown.gap.width()}") else "blank")
    .join(", ")
}

fn widest_held_in(seat: Size) -> Held {
  Held { tuned: Tuned { gap: gaps.find(three_gaps().rails, [])[2], layout: three_gaps() }, seat }
}

test "gaps are numbered from left to right, or else as their trial had them" {
  expect listed(arrange(three_gaps(), [], [], none)) == "#1 20, #2 30, #3 40"
  in_the_trial = arrange(three_gaps(), [], [], widest_held_in(0)).filter_map(seated => seated)
  expect listed(arrange(three_gaps(), [], in_the_trial, none)) == "#1 40, #2 20, #3 30"
}

test "the gap that was tuned last keeps its seat, and a blank before it takes no number" {
  expect listed(arrange(three_gaps(), [], [], widest_held_in(1))) == "#1 20, #2 40, #3 30"
  expect listed(arrange(three_gaps(), [], [], widest_held_in(3))) == "#1 20, #2 30, blank, #3 40"
}

test "it gives up its seat once the rails change in any other way" {
  changed = Layout(three_gaps().rails + [line(100, 400, 200, 400)], 900)
  expect listed(arrange(changed, [], [], widest_held_in(0))) == "#1 20, #2 30, #3 40"
}

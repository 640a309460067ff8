// The player's rails, and the marks that help to draw them.
import browser
import ../rules/clearance { thickness }
import ../rules/grid { Segment }
import ./pen { Pen, disc, ink, rule, write }

// A shorter rail has no room for its slope to be written under it.
const shortest_labeled = 60.0

pub fn paint_rail(pen: Pen, rail: Segment) { rule(pen, rail, thickness, ink) }

// Marks the ends that can be dragged, and writes the slope.
pub fn paint_handles(pen: Pen, rail: Segment) {
  for end in [rail.from, rail.to] { disc(pen, end.place(), 7, "rgb(35 48 92 / 0.16)") }
  if rail.length() < shortest_labeled { return }

  side = (rail.to.place() - rail.from.place()).direction().turned()
  write(pen, "{rail.degrees()}°", rail.middle() + side * 17.0.copysign(side.y), 14, "#66708f")
}

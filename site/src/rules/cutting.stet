// What a click or a drag with Cut takes out of a rail.
import ./clearance { thickness }
import ./gaps { Gap }
import ./grid { Segment }
import ./layout { Layout, shortest_rail }
import ./vector { Vector }

// These are in millimeters.
pub const clicked_gap = 22
const shortest_drag = 6.0
const least_cut = 0.5

// Each is under half a step of the grid, so it only sways which way a cut's new ends are rounded.
const nudges = [
  Vector(0, 0), Vector(0.03, 0.03), Vector(0.03, -0.03), Vector(-0.03, 0.03), Vector(-0.03, -0.03),
]

// A stretch of a rail's line, in millimeters from the rail's start. It may run past either end.
data Span { from: F64, to: F64 }

// Returns the layout with a gap cut in the rail at this index.
pub fn cut(before: Layout, index: Int, start: Vector, pointer: Vector, fixed: [Segment]) -> Layout {
  rail = before.rails[index]
  removed = span_to_remove(rail, start, pointer)
  if removed.length_on(rail) < least_cut { return before }
  steadiest(before, index, spans_left(rail, removed), fixed)
}

// The gap is a whole number of millimeters wide.
fn span_to_remove(rail: Segment, start: Vector, pointer: Vector) -> Span {
  dragged = (pointer - start).dot(rail.direction()).round()
  is_click = dragged.abs() < shortest_drag
  pressed = (start - rail.from.place()).dot(rail.direction())
  middle = if is_click { pressed } else { pressed + dragged / 2.0 }
  width = if is_click { F64(clicked_gap) } else { dragged.abs() }

  // The rails' rounded tips reach into the gap, so a little more than its width is taken out.
  half = (width + F64(thickness)) / 2.0
  Span { from: middle - half, to: middle + half }
}

fn Span.length_on(self, rail: Segment) -> F64 { min(@to, rail.length()) - max(@from, 0.0) }

// A stub that's too short to be a rail goes with the cut.
fn spans_left(rail: Segment, removed: Span) -> List<Span> {
  [Span { from: 0.0, to: removed.from }, Span { from: removed.to, to: rail.length() }].filter(
    span => span.to - span.from >= shortest_rail
  )
}

// Rounding a cut's ends tilts the rest of the rail by a hair, which can tip a gap that's far from
// the cut into being measured somewhere else. This takes the first rounding that moves the fewest
// gaps.
fn steadiest(before: Layout, index: Int, left: [Span], fixed: [Segment]) -> Layout {
  var best = with_pieces(before, index, left, nudges[0])
  earlier = gaps.find(before.rails, fixed)
  var fewest = count_moved(earlier, best, fixed)
  for nudge in nudges[1..] {
    if fewest == 0 { break }
    choice = with_pieces(before, index, left, nudge)
    moved = count_moved(earlier, choice, fixed)
    if moved < fewest { (best, fewest) = (choice, moved) }
  }

  best
}

fn count_moved(earlier: [Gap], after: Layout, fixed: [Segment]) -> Int {
  found = gaps.find(after.rails, fixed)
  earlier.count(gap => not found.any(other => other.has_line_of(gap)))
}

// Replaces the rail at this index with these spans of it.
fn with_pieces(before: Layout, index: Int, spans: [Span], nudge: Vector) -> Layout {
  var rails = copy before.rails
  rail = rails.remove(index)
  (origin, direction) = (rail.from.place(), rail.direction())
  rails += spans.map(span => {
    Segment.between(origin + direction * span.from + nudge, origin + direction * span.to + nudge)
  })

  Layout(rails, before.ink)
}

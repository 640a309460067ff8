import ./gaps { find }
import ./grid { line }
import ./helpers { click_with_cut, dragged, stroke }

const level_rail = line(100, 200, 300, 200)

test "a cut leaves a gap as wide as the drag, in either direction" {
  pieces = [line(100, 200, 178, 200), line(212, 200, 300, 200)]
  expect dragged(:cut, [level_rail], line(180, 203, 210, 230)) == pieces
  expect dragged(:cut, [level_rail], line(210, 200, 180, 200)) == pieces
}

test "a click cuts 22 mm, and a cut past the end shortens the rail" {
  expect dragged(:cut, [level_rail], line(200, 200, 200, 200))
    == [line(100, 200, 187, 200), line(213, 200, 300, 200)]
  expect dragged(:cut, [level_rail], line(250, 200, 400, 200)) == [line(100, 200, 248, 200)]
}

// A finger picks up a rail from as far as 36 mm, and one that finds none changes nothing.
fn tapped(rails: [Segment], place: Vector) -> List<Segment> {
  before = Layout(rails, 900)
  (stroke(:cut, before, place, place, 36.0) else before).rails
}

// A click's cut reaches 13 mm to either side.
test "a cut has to take half a millimeter off a rail, however short that is" {
  rail = each(level_rail, line(292.25, 200, 300, 200))
  expect tapped([rail], Vector(312.6, 200)) == [rail]
  expect tapped([level_rail], Vector(312.5, 200)) == [line(100, 200, 299.5, 200)]
}

type Extent = Int where -150 <= it <= 150
type Offset = Int where -36 <= it <= 36

test "a second click with Cut changes nothing, wherever the first was, and on any rail" (
  span: (Extent, Extent),
  miss: (Offset, Offset),
) {
  rail = line(400, 320, F64(400 + span.0), F64(320 + span.1))
  if rail.length() < 7.5 { return }
  for target in [rail.from.place(), rail.middle(), rail.to.place()] {
    place = target + Vector(F64(miss.0), F64(miss.1)) * 0.7
    once = tapped([rail], place)
    expect tapped(once, place) == once
  }
}

test "a gap above a slope keeps its line when that slope is cut further along" {
  slope = line(100, 300, 700, 300.0 + F64(each(0..20)) * 7.0)
  before = Layout([line(200, 200, 200, 280), slope], 900)
  place = slope.closest_to(Vector(each(450.0, 533.0, 600.0), 300))
  gap = find(before.rails, [])[0]
  expect find(click_with_cut(before, place).rails, []).map(other => other.has_line_of(gap))
    == [true, false]
}

type Overlap = Int where -4 <= it <= 12
type Drop = Int where 10 <= it <= 70
type Fall = Int where -60 <= it <= 60

// A step can be measured from either rail's end, often with the same width.
fn outlasts_far_cuts(overlap: Overlap, drop: Drop, falls: (Fall, Fall)) -> Bool {
  (x, y) = (F64(450 - overlap), F64(280 + drop))
  rails = [line(50, 280.0 - F64(falls.0), 450, 280), line(x, y, x + 400.0, y + F64(falls.1))]
  before = Layout(rails, 900)
  places =
    rails.flat_map(rail => [0.3, 0.7].map(at => rail.from.place().toward(rail.to.place(), at)))
  places.all(place => {
    left = find(click_with_cut(before, place).rails, [])
    find(before.rails, []).all(gap => left.any(other => other.has_line_of(gap)))
  })
}

test "any step keeps its line, whichever of its rails is cut far from it" (
  overlap: Overlap,
  drop: Drop,
  falls: (Fall, Fall),
) {
  expect outlasts_far_cuts(overlap, drop, falls)
}

// In each, one reading is so nearly blocked that tilting a rail by a hair decides it.
test "a step keeps its line even if a cut's rounding could tip it" {
  expect outlasts_far_cuts(0, 25, (-20, -4))
  expect outlasts_far_cuts(7, 52, (9, 20))
  expect outlasts_far_cuts(8, 47, (-47, -59))
}

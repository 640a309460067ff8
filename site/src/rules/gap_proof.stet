// Proves that a move which `may_move` allows never takes a coin through a gap narrower than itself.
// None of this file runs.
import ./clearance { extra_room, is_clear, longest_move, may_move, touching_distance, thickness }
import ./currency { Diameter }
import ./grid { Point, Segment, units_per_mm }

// Most places on a rail lie between the grid's points. To keep to whole numbers, the proof
// magnifies the board until they don't.
pub spec data Spot { x: Int, y: Int }

// The place that's `part` / `whole` of the way from one spot to another, magnified by `whole`.
pub spec fn between(from: Spot, to: Spot, part: Int, whole: Int) -> Spot {
  Spot { x: from.x * whole + (to.x - from.x) * part, y: from.y * whole + (to.y - from.y) * part }
}

pub spec fn magnified(point: Point, scale: Int) -> Spot {
  Spot { x: point.x * scale, y: point.y * scale }
}

spec fn times(spot: Spot, scale: Int) -> Spot { Spot { x: spot.x * scale, y: spot.y * scale } }

pub spec fn along(segment: Segment, part: Int, whole: Int) -> Spot {
  between(magnified(segment.from, 1), magnified(segment.to, 1), part, whole)
}

pub spec fn square(n: Int) -> Int { n * n }

spec fn dot(a: Spot, b: Spot) -> Int { a.x * b.x + a.y * b.y }

pub spec fn squared_distance(a: Spot, b: Spot) -> Int { square(a.x - b.x) + square(a.y - b.y) }

// Take any place on one solid and any place on another, or on the same one. If the space between
// them is narrower than the coin, then no part of the move meets the line that joins them. Each
// place is given as so many parts of `whole`, which can be as large as one likes.
pub proof fn never_through_a_narrow_gap(
  diameter: Diameter,
  from: Point,
  to: Point,
  solids: [Segment],
  one: Segment,
  other: Segment,
  on_one: Size,
  on_other: Size,
  on_gap: Size,
  on_move: Size,
  whole: Size,
) {
  require may_move(diameter, from, to, solids) and solids.has(one) and solids.has(other)
  require whole > 0 and on_one <= whole and on_other <= whole
  require on_gap <= whole and on_move <= whole

  spec left = along(one, on_one, whole)
  spec right = along(other, on_other, whole)
  spec center = between(magnified(from, whole), magnified(to, whole), on_move, whole)
  claim if squared_distance(left, right) < square((diameter + thickness) * units_per_mm * whole) {
    center != between(left, right, on_gap, whole)
  }

  move_stays_clear(diameter, from, to, one, on_one, on_move, whole)
  move_stays_clear(diameter, from, to, other, on_other, on_move, whole)
  near_one_side(left, right, touching_distance(diameter) * whole, on_gap, whole)
}

// All through a move, the coin stays out of every part of a solid.
proof fn move_stays_clear(
  diameter: Diameter,
  from: Point,
  to: Point,
  solid: Segment,
  on_solid: Int,
  on_move: Int,
  whole: Int,
) {
  require from.squared_distance(to) <= square(longest_move)
  require is_clear(from, solid, touching_distance(diameter) + extra_room)
  require is_clear(to, solid, touching_distance(diameter) + extra_room)
  require 0 <= on_solid <= whole and 0 <= on_move <= whole

  spec center = between(magnified(from, whole), magnified(to, whole), on_move, whole)
  spec spot = along(solid, on_solid, whole)
  claim squared_distance(center, times(spot, whole))
    >= square(touching_distance(diameter) * whole) * square(whole)

  spec room = touching_distance(diameter) + extra_room
  clear_of_every_part(from, solid, room, on_solid, whole)
  clear_of_every_part(to, solid, room, on_solid, whole)
  mul_monotonic(
    4 * square(touching_distance(diameter)) + from.squared_distance(to),
    4 * square(room),
    square(whole),
  )
  prove squared_distance(magnified(from, whole), magnified(to, whole))
    == from.squared_distance(to) * square(whole)
  clear_between_ends(
    magnified(from, whole),
    magnified(to, whole),
    spot,
    square(touching_distance(diameter) * whole),
    on_move,
    whole,
  )
}

// `is_clear` means what it says.
proof fn clear_of_every_part(center: Point, solid: Segment, distance: Int, part: Int, whole: Int) {
  require 0 <= distance <= 1000 and is_clear(center, solid, distance) and 0 <= part <= whole

  spec found = squared_distance(magnified(center, whole), along(solid, part, whole))
  claim found >= square(distance) * square(whole)

  spec span = Spot { x: solid.to.x - solid.from.x, y: solid.to.y - solid.from.y }
  spec offset = Spot { x: center.x - solid.from.x, y: center.y - solid.from.y }
  if dot(offset, span) <= 0 {
    clear_past_an_end(offset, span, square(distance), part, whole)
  } else if dot(offset, span) >= dot(span, span) {
    spec beyond = Spot { x: center.x - solid.to.x, y: center.y - solid.to.y }
    clear_past_an_end(beyond, times(span, -1), square(distance), whole - part, whole)
  } else {
    clear_alongside(offset, span, square(distance), part, whole)
  }
}

// A segment that leads away from the center is closest to it at the start.
proof fn clear_past_an_end(offset: Spot, span: Spot, least: Int, part: Int, whole: Int) {
  require dot(offset, span) <= 0 and dot(offset, offset) >= least and 0 <= part <= whole

  spec found = squared_distance(times(offset, whole), times(span, part))
  claim found >= least * square(whole)

  prove found
    == dot(offset, offset) * square(whole)
      - 2 * dot(offset, span) * (part * whole)
      + square(span.x * part)
      + square(span.y * part)
}

// No part of a line is closer than the foot of the perpendicular.
proof fn clear_alongside(offset: Spot, span: Spot, least: Int, part: Int, whole: Int) {
  spec across = offset.x * span.y - offset.y * span.x

  require dot(span, span) > 0 and square(across) >= least * dot(span, span)

  spec found = squared_distance(times(offset, whole), times(span, part))
  claim found >= least * square(whole)

  spec from_foot = dot(offset, span) * whole - dot(span, span) * part
  prove found * dot(span, span) == square(across) * square(whole) + square(from_foot)
  mul_monotonic(least * dot(span, span), square(across), square(whole))
  square_is_not_negative(from_foot)
}

// A short line whose ends are far from a spot can't come close to it in between.
proof fn clear_between_ends(from: Spot, to: Spot, spot: Spot, least: Int, part: Int, whole: Int) {
  spec first = squared_distance(from, spot)
  spec last = squared_distance(to, spot)
  spec length = squared_distance(from, to)

  require 4 * first >= 4 * least + length and 4 * last >= 4 * least + length and 0 <= part <= whole

  spec found = squared_distance(between(from, to, part, whole), times(spot, whole))
  claim found >= least * square(whole)

  // This is Stewart's theorem.
  spec rest = whole - part
  prove found == first * (whole * rest) + last * (whole * part) - length * (part * rest)
  mul_monotonic(4 * least + length, 4 * first, whole * rest)

  // The same goes for the other end.
  mul_monotonic(4 * least + length, 4 * last, whole * part)
  mul_nonnegative(length, square(part - rest))
}

// Every place in a gap is within half of its width of one side.
proof fn near_one_side(left: Spot, right: Spot, half: Int, part: Int, whole: Int) {
  require 0 <= part <= whole and whole > 0

  spec spot = between(left, right, part, whole)
  spec width = squared_distance(left, right)
  spec to_left = squared_distance(spot, times(left, whole))
  spec to_right = squared_distance(spot, times(right, whole))
  claim if width < 4 * square(half) { min(to_left, to_right) < square(half) * square(whole) }

  prove to_left == width * square(part)
  prove to_right == width * square(whole - part)
  spec nearer = min(part, whole - part)
  mul_monotonic(4 * square(nearer), square(whole), width)
}

proof fn square_is_not_negative(n: Int) { claim square(n) >= 0 }

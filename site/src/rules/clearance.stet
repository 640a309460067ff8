// Decides whether a coin may make a move. The physics only proposes moves, so however it rounds or
// goes wrong, it can't push a coin through a rail or a narrow gap. gap_proof.stet proves that.
must only panic explicitly

import ./currency { Diameter }
import ./grid { Point, Segment, units_per_mm }

// Rails, walls and the sides of jars are all this many millimeters thick.
pub const thickness = 4

// These are in grid units. Only the two ends of a move are checked, so both keep a little extra
// room, which is enough to cover the whole of a short move.
pub const longest_move = 64
pub const extra_room = 3

pub type Distance = Int where 0 <= it <= 1000

// How far a coin's center is from the middle line of a rail that it touches, in grid units.
pub fn touching_distance(diameter: Diameter) -> Distance {
  (diameter + thickness) * (units_per_mm / 2)
}

pub fn may_move(diameter: Diameter, from: Point, to: Point, solids: [Segment]) -> Bool {
  from.squared_distance(to) <= longest_move * longest_move
    and has_room(diameter, from, solids)
    and has_room(diameter, to, solids)
}

pub fn has_room(diameter: Diameter, center: Point, solids: [Segment]) -> Bool {
  solids.all(solid => is_clear(center, solid, touching_distance(diameter) + extra_room))
}

// Whether every part of the segment is at least this far from the center.
pub fn is_clear(center: Point, segment: Segment, distance: Distance) -> Bool {
  (span_x, span_y) = (segment.to.x - segment.from.x, segment.to.y - segment.from.y)
  (x, y) = (center.x - segment.from.x, center.y - segment.from.y)
  squared_length = span_x * span_x + span_y * span_y
  along = x * span_x + y * span_y
  if along <= 0 {
    return center.squared_distance(segment.from) >= distance * distance
  }

  if along >= squared_length {
    return center.squared_distance(segment.to) >= distance * distance
  }

  across = x * span_y - y * span_x
  across * across >= distance * distance * squared_length
}

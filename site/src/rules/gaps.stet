// Measures the gaps beside rails, so that the player can see and tune them. Coins don't go by these
// figures, but by the rails themselves.
//
// To ask whether two gaps are the same one, choose by where they came from:
//
// - If both were found among the very same rails, use `==`. It compares the index of a rail too,
//   which any change to the rails may shift.
// - If the rails may have changed, `has_line_of` says whether the gap was left alone. Its counts,
//   its number and the advice go by that.
// - If the gap may itself have moved a little, or been measured from another end, use
//   `shares_opening_with`. That's for dropping repeats, and for finding a gap that's been tuned.
import ./clearance { thickness }
import ./currency { Kind }
import ./grid { Point, Segment, units_per_mm }
import ./vector { Vector }

// A wider opening than this many millimeters is just open space.
pub const widest_gap = 70

// A coin reaches a gap when any part of it is within this many millimeters of the gap's line.
pub const reach = 5

// Two readings are of one opening if their middles are within this many millimeters.
const opening_spread = 8.0

// Its line joins its two sides.
pub data Gap {
  rail: Int,  // The index of the rail that its near side is on.
  near_side: Vector,
  far_side: Vector,
}

pub fn Gap.span(self) -> F64 { @near_side.distance(@far_side) }

// The clear space between the two sides, to the nearest millimeter.
pub fn Gap.width(self) -> Int { @span().round().to_int_clamped() - thickness }

pub fn Gap.middle(self) -> Vector { @near_side.toward(@far_side, 0.5) }

pub fn Gap.fits(self, kind: Kind) -> Bool { kind.diameter < @width() }

pub fn Gap.is_reached_by(self, kind: Kind, center: Vector) -> Bool {
  limit = F64(kind.diameter) / 2.0 + F64(reach)

  // This is asked of every coin and gap at every tick, and most are far off to one side.
  min(@near_side.x, @far_side.x) - limit <= center.x <= max(@near_side.x, @far_side.x) + limit
    and center.distance(center.onto_line(@near_side, @far_side)) <= limit
}

// Whether a move takes a coin's center onto the gap's line or over it, in either direction.
pub fn Gap.is_crossed_by(self, from: Vector, to: Vector) -> Bool {
  (across_gap, across_move) = ((@far_side - @near_side).turned(), (to - from).turned())
  (from - @near_side).dot(across_gap) * (to - @near_side).dot(across_gap) <= 0.0
    and (@near_side - from).dot(across_move) * (@far_side - from).dot(across_move) < 0.0
}

// Either side may be the near one, since a gap between two ends is found from both.
pub fn Gap.has_line_of(self, other: Gap) -> Bool {
  (is_at(@near_side, other.near_side) and is_at(@far_side, other.far_side))
    or (is_at(@near_side, other.far_side) and is_at(@far_side, other.near_side))
}

// Cutting a rail rounds its new ends, which shifts the rest of it by a hair. An end that's really
// been moved has gone at least a whole step of the grid.
fn is_at(place: Vector, other: Vector) -> Bool { place.distance(other) < 1.0 / F64(units_per_mm) }

pub fn Gap.shares_opening_with(self, other: Gap) -> Bool {
  @middle().distance(other.middle()) <= opening_spread
}

// Lists the gaps from left to right. Of two in a column, the narrower is first, or else the lower.
pub fn find(rails: [Segment], fixed: [Segment]) -> List<Gap> {
  solids = rails + fixed
  gaps =
    approaches(rails, fixed).filter(gap => 1 <= gap.width() <= widest_gap and gap.is_open(solids))
  without_repeats(gaps, rails).sorted_by(gap => {
    middle = Point.nearest(gap.middle())
    (Int(middle.x), gap.width(), -middle.y)
  })
}

// Two segments that don't cross are closest at an end of one of them.
fn approaches(rails: [Segment], fixed: [Segment]) -> List<Gap> {
  tips = fixed.flat_map(solid => [solid.from.place(), solid.to.place()])
  var gaps = List<Gap>()
  for index, rail in rails {
    others = rails[..index] + rails[index + 1..] + fixed
    for end in [rail.to.place(), rail.from.place()] {
      gaps += others.map(other => Gap {
        rail: index,
        near_side: end,
        far_side: other.closest_to(end),
      })
    }

    gaps += tips.map(tip => Gap { rail: index, near_side: rail.closest_to(tip), far_side: tip })
  }

  gaps
}

// Whether a coin as wide as the gap would touch nothing but its two sides.
fn Gap.is_open(self, solids: [Segment]) -> Bool {
  solids.all(solid => solid.distance(@middle()) > @span() / 2.0 - 0.01)
}

// A gap between two ends is found from both, and the narrower reading is the one that matters.
fn without_repeats(gaps: [Gap], rails: [Segment]) -> List<Gap> {
  var kept = List<Gap>()
  for gap in gaps.sorted_by(gap => (gap.width(), gap.precedence(rails[gap.rail]))) {
    if not kept.any(other => other.shares_opening_with(gap)) { kept.push(gap) }
  }

  kept
}

// Of readings that are as wide, one from a rail's end comes first, and then the higher. This goes
// by the reading alone, and not by the order of the rails, which a cut far away can change.
fn Gap.precedence(self, rail: Segment) -> (Bool, Int, F64) {
  is_beside_rail = not [rail.from.place(), rail.to.place()].has(@near_side)
  tip = if is_beside_rail { @far_side } else { @near_side }
  across = @far_side - @near_side
  (is_beside_rail, Point.nearest(tip).rank(), across.y.atan2(across.x))
}

// Measures the gaps at the ends of rails, so that the player can see and tune them. Coins don't go
// by these figures, but by the rails themselves.
import ./clearance { thickness }
import ./coins { Kind }
import ./grid { Point, Segment }
import ./layout { Layout }
import ./vector { Vector }

// A wider opening than this many millimeters is just open space.
pub const widest_gap = 70

pub data Gap {
  rail: Int,  // The index of the rail whose end it's at.
  end: Point,
  far_side: Vector,
}

// The clear space between the two sides, to the nearest millimeter.
pub fn Gap.width(self) -> Int {
  @end.place().distance(@far_side).round().to_int_clamped() - thickness
}

pub fn Gap.middle(self) -> Vector { @end.place().toward(@far_side, 0.5) }

pub fn Gap.fits(self, kind: Kind) -> Bool { kind.diameter < @width() }

// Lists the gaps from left to right.
pub fn find(rails: [Segment], fixed: [Segment]) -> List<Gap> {
  var gaps = List<Gap>()
  for index, rail in rails {
    others = rails[..index] + rails[index + 1..] + fixed
    for (end, tail) in [(rail.to, rail.from), (rail.from, rail.to)] {
      far_side = facing(end.place(), tail.place(), others) else continue
      gap = Gap { rail: index, end, far_side }
      if gap.width() <= widest_gap { gaps.push(gap) }
    }
  }

  without_repeats(gaps).sorted_by(gap => Point.nearest(gap.middle()).x)
}

// The nearest thing that's ahead of a rail's end or beside it, unless the end is joined to
// something.
fn facing(end: Vector, tail: Vector, others: [Segment]) -> Vector? {
  spots = others.map(other => other.closest_to(end))
  if spots.any(spot => spot.distance(end) < F64(thickness) + 0.5) { return none }
  ahead = (end - tail).direction()
  in_view = spots.filter(spot => (spot - end).direction().dot(ahead) > -0.4)
  in_view.min_by(spot => spot.distance(end))
}

// A gap between two ends is found from both, and the narrower reading is the one that matters.
fn without_repeats(gaps: [Gap]) -> List<Gap> {
  var kept = List<Gap>()
  for gap in gaps.sorted_by(gap => gap.width()) {
    if kept.all(other => other.middle().distance(gap.middle()) > 8.0) { kept.push(gap) }
  }

  kept
}

// Moves the rail's end away from the far side by this many millimeters, or toward it if negative.
pub fn Gap.widened(self, layout: Layout, mm: Int) -> Layout {
  away = (@end.place() - @far_side).direction()
  moved = Point.nearest(@far_side + away * F64(@width() + mm + thickness))

  var rails = copy layout.rails
  edit rail = rails[@rail]
  if rail.from == @end { rail.from = moved } else { rail.to = moved }
  Layout(rails, layout.ink)
}

// The player's rails, and the ink that they cost.
import ./grid { Point, Segment, units_per_mm }
import ./vector { Vector }

// Rails are drawn on the paper, which lies below the pig and above the jars.
pub const paper_left = 0
pub const paper_right = 900
pub const paper_top = 140
pub const paper_bottom = 490

pub const shortest_rail = 8

// This keeps a trial quick enough to work out at once.
pub const max_rails = 40

pub type Layout { pub readonly rails: List<Segment>, pub readonly ink: Size }
  claim @rails.sum(ink_for) <= @ink
  claim every rail in @rails { is_on_paper(rail.from) and is_on_paper(rail.to) }
  claim @rails.size <= 40 and every rail in @rails { ink_for(rail) >= 8 }
  // It keeps no trace of which end or which rail came first, since rounding would make that matter.
  claim every rail in @rails { rail == downhill(rail) }
  claim @rails.sorted(comes_before)

pub type Refusal = out_of_ink | off_the_paper | too_short | too_many

pub fn Layout.new(rails: [Segment], ink: Size) -> Layout {
  claim if succeeds {
    is_permutation(result.rails, rails.map(downhill)) and result.ink == ink
  }

  // Rails that keep to the rules are never refused.
  spec are_all_fair = every rail in rails {
    ink_for(rail) >= 8 and is_on_paper(rail.from) and is_on_paper(rail.to)
  }

  claim if are_all_fair and rails.size <= 40 and rails.sum(ink_for) <= ink { succeeds }

  if rails.size > max_rails { fail Refusal.too_many }
  if rails.sum(ink_for) > ink { fail Refusal.out_of_ink }
  if rails.any(rail => ink_for(rail) < shortest_rail) { fail Refusal.too_short }
  if not rails.all(rail => is_on_paper(rail.from) and is_on_paper(rail.to)) {
    fail Refusal.off_the_paper
  }

  var ordered = rails.map(downhill)
  ordered.sort_with(comes_before)
  Layout { rails: ordered, ink }
}

pub fn Layout.blank(ink: Size) -> Layout { Layout { rails: [], ink } }

pub fn Layout.ink_used(self) -> Int { @rails.sum(ink_for) }

pub fn Layout.ink_left(self) -> Int { @ink - @ink_used() }

// Rails in the same places make the very same layout, so nothing that's worked out from one can
// depend on how it was drawn.
pub proof fn only_places_matter(one: Layout, other: Layout) {
  require every place: Segment { one.rails_at(place) == other.rails_at(place) }

  claim one.rails == other.rails

  prove every rail in one.rails + other.rails {
    one.rails.count_of(rail) == other.rails.count_of(rail)
  } by {
    prove one.rails_at(rail) == one.rails.count_of(rail)
    prove other.rails_at(rail) == other.rails.count_of(rail)
  }

  permutation_sorted(one.rails, other.rails, comes_before)
}

// How many rails join these two points, from either end.
spec fn Layout.rails_at(self, place: Segment) -> Int {
  @rails.count(rail => rail == place or (rail.from == place.to and rail.to == place.from))
}

// A rail runs from its higher end, or from its left one if it's level.
fn downhill(rail: Segment) -> Segment {
  claim result == rail or (result.from == rail.to and result.to == rail.from)

  if rail.from.rank() <= rail.to.rank() { rail } else { Segment { from: rail.to, to: rail.from } }
}

fn comes_before(rail: Segment, other: Segment) -> Bool {
  (rail.from.rank(), rail.to.rank()) < (other.from.rank(), other.to.rank())
}

// A rail costs its length, to the nearest millimeter.
pub fn ink_for(rail: Segment) -> Int {
  spec least = max(result * units_per_mm - units_per_mm / 2, 0)
  spec limit = result * units_per_mm + units_per_mm / 2
  claim result >= 0 and least * least <= rail.from.squared_distance(rail.to) < limit * limit

  (rail.from.squared_distance(rail.to).isqrt() + units_per_mm / 2) / units_per_mm
}

pub fn is_on_paper(point: Point) -> Bool {
  paper_left * units_per_mm <= point.x <= paper_right * units_per_mm
    and paper_top * units_per_mm <= point.y <= paper_bottom * units_per_mm
}

pub fn onto_paper(place: Vector) -> Vector {
  Vector(place.x.clamp(paper_left, paper_right), place.y.clamp(paper_top, paper_bottom))
}

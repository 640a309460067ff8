// What pressing a gap's tuner does, and the order that the tuners are in.
import ./gaps { Gap }
import ./grid { Segment }
import ./layout { Layout, Refusal }

// The gap that was tuned last, as it is now, its tuner's place, and the rails that resulted.
pub data Tuned { gap: Gap, place: Size, layout: Layout }

// Changes the gap's width by this many millimeters, and is refused if the gap would lose its tag. A
// tag is still its own if it's in about the same spot, and isn't measured to anything new.
pub fn press(gap: Gap, place: Size, mm: Int, layout: Layout, fixed: [Segment]) -> Tuned {
  next = gap.widened(layout, mm)
  strangers = (layout.rails + fixed).filter(solid => not is_a_side(solid, gap))
  same = gaps.find(next.rails, fixed).first_where(other => {
    other.width() == gap.width() + mm
      and other.repeats(gap)
      and not strangers.any(solid => is_a_side(solid, other))
  })

  Tuned { gap: same else fail Refusal.loses_its_tag, place, layout: next }
}

fn is_a_side(solid: Segment, gap: Gap) -> Bool {
  min(solid.distance(gap.near_side), solid.distance(gap.far_side)) < 0.01
}

// Gives the gap at each tuner's place. The one that was tuned last keeps its place until the rails
// change in some other way, so that its buttons stay under the player's hand. That holds if it
// passes another gap, and if so many others lose their tags that there are blanks before it.
pub fn arrange(layout: Layout, fixed: [Segment], order: [Gap], latest: Tuned?) -> List<Gap?> {
  var found = gaps.find(layout.rails, fixed)
  found.sort_by(gap => gap.position_among(order) else order.size)
  var places = found.map(gap => some(gap))
  if latest is some(held) and held.layout == layout and found.has(held.gap) {
    places.retain(other => other != held.gap)
    while places.size < held.place { places.push(none) }
    places.insert(held.place, held.gap)
  }

  places
}

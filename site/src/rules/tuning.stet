// What pressing a gap's tuner does, and the order that the tuners are in.
import ./gaps { Gap }
import ./grid { Segment }
import ./layout { Layout }

// The gap that was tuned last, its tuner's place in the list, and the rails that resulted.
pub data Tuned { gap: Gap, place: Size, layout: Layout }

pub fn press(gap: Gap, place: Size, mm: Int, layout: Layout, fixed: [Segment]) -> Tuned {
  Tuned { gap, place, layout: gap.widened(layout, mm) }
}

// Tuning can carry a gap past another. It keeps its place until the rails change in some other
// way, so that its buttons stay under the player's hand.
pub fn arrange(layout: Layout, fixed: [Segment], order: [Gap], latest: Tuned?) -> List<Gap> {
  var found = gaps.find(layout.rails, fixed)
  found.sort_by(gap => gap.position_among(order) else order.size)
  if latest is some(held) and held.layout == layout and held.place < found.size {
    gap = found.min_by(other => other.middle().distance(held.gap.middle())) else panic("a gap")
    found.retain(other => other != gap)
    found.insert(held.place, gap)
  }

  found
}

// What pressing a gap's tuner does to the rails.
import ./clearance { thickness }
import ./gaps { Gap }
import ./grid { Point, Segment }
import ./layout { Layout }
import ./vector { Vector }

// A gap as a press has left it, and the rails that resulted.
pub data Tuned { gap: Gap, layout: Layout }

pub data LosesItsTag {}

// Changes the gap's width by this many millimeters, and is refused if the gap would lose its tag. A
// tag is still its own if it's in about the same spot, and isn't measured to anything new.
pub fn press(gap: Gap, mm: Int, layout: Layout, fixed: [Segment]) -> Tuned {
  next = resize(gap, mm, layout)
  strangers = (layout.rails + fixed).filter(solid => not is_a_side(solid, gap))
  same = gaps.find(next.rails, fixed).first_where(other => {
    other.width() == gap.width() + mm
      and other.shares_opening_with(gap)
      and not strangers.any(solid => is_a_side(solid, other))
  })

  Tuned { gap: same else fail LosesItsTag {}, layout: next }
}

// Moves the near side away from the far one by this many millimeters, or toward it if negative. An
// end takes along any that are joined to it. If the gap is beside a rail, all of that rail moves.
fn resize(gap: Gap, mm: Int, layout: Layout) -> Layout {
  shift =
    (gap.near_side - gap.far_side).direction() * (F64(gap.width() + mm + thickness) - gap.span())
  ends = [layout.rails[gap.rail].from.place(), layout.rails[gap.rail].to.place()]
  moving = ends.filter(end => end == gap.near_side or not ends.has(gap.near_side))
  rails = layout.rails.map(rail => {
    Segment { from: shifted(rail.from, moving, shift), to: shifted(rail.to, moving, shift) }
  })

  Layout(rails, layout.ink)
}

fn shifted(end: Point, moving: [Vector], shift: Vector) -> Point {
  if moving.has(end.place()) { Point.nearest(end.place() + shift) } else { end }
}

fn is_a_side(solid: Segment, gap: Gap) -> Bool {
  min(solid.distance(gap.near_side), solid.distance(gap.far_side)) < 0.01
}

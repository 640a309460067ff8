import ./grid { line }
import ./levels

type Offset = Int where 0 <= it <= 150
type Tangle = List<(Offset, Offset, Offset, Offset)> where 2 <= it.size <= 5

// These lie around the tip of level 8's bar. Every other rail is joined to the one before it.
fn tangled(ends: Tangle, has_joints: Bool) -> Layout {
  var rails = List<Segment>()
  for index, (a, b, c, d) in ends {
    var rail = line(F64(400 + a), F64(270 + b), F64(400 + c), F64(270 + d))
    if has_joints and index % 2 == 1 { rail.from = rails[index - 1].to }
    rails.push(rail)
  }

  Layout(rails.filter(rail => rail.length() >= 8.0), 5000)
}

// The rails that are no side of the gap, and aren't joined to one.
fn bystanders(gap: Gap, rails: [Segment]) -> List<Segment> {
  ends = rails
    .filter(rail => min(rail.distance(gap.near_side), rail.distance(gap.far_side)) < 0.5)
    .flat_map(rail => [rail.from, rail.to])
  rails.filter(rail => not ends.has(rail.from) and not ends.has(rail.to))
}

// Presses one button 12 times, as the page would.
fn keep_pressing(start: Layout, fixed: [Segment], place: Size, mm: Int) {
  var layout = copy start, gap = arrange(start, fixed, [], none)[place]
  others = bystanders(gap, start.rails)
  for _ in 0..12 {
    tuned = press(gap, place, mm, layout, fixed) catch _ { return }
    layout = tuned.layout
    expect others.all(rail => layout.rails.has(rail))

    next = arrange(layout, fixed, [], tuned).get(place) else panic("the tuner has gone")
    expect next.width() == gap.width() + mm and next.middle().distance(gap.middle()) < 10.0
    gap = next
  }
}

test "among any rails, a tuner stays with its own gap, and moves no rail of another" (
  ends: Tangle,
  has_joints: Bool,
) {
  set_time_limit(120s)
  (layout, fixed) = (tangled(ends, has_joints), levels.all[7].scene.solids())
  for place, gap in gaps.find(layout.rails, fixed) {
    if gap.width() <= gaps.widest_gap - 12 { keep_pressing(layout, fixed, place, 1) }
    if gap.width() > 12 { keep_pressing(layout, fixed, place, -1) }
  }
}

import ./grid { line }
import ./levels

type Offset = Int where 0 <= it <= 150
type Tangle = List<(Offset, Offset, Offset, Offset)> where 2 <= it.size <= 5

// These lie around the tip of level 8's bar. Every other rail is joined to the one before it.
fn tangled(ends: Tangle, has_joints: Bool) -> Layout {
  var rails = List<Segment>()
  for index, (a, b, c, d) in ends {
    var rail = line(F64(400 + a), F64(270 + b), F64(400 + c), F64(270 + d))
    if has_joints and index % 2 == 1 { rail.from = rails[index - 1].to }
    rails.push(rail)
  }

  Layout(rails.filter(rail => rail.length() >= 8.0), 5000)
}

fn clearance(gap: Gap, rail: Segment) -> F64 {
  min(rail.distance(gap.near_side), rail.distance(gap.far_side))
}

// The rails that are no side of the gap, and aren't joined to one.
fn bystanders(gap: Gap, rails: [Segment]) -> List<Segment> {
  ends = rails.filter(rail => clearance(gap, rail) < 0.01).flat_map(rail => [rail.from, rail.to])
  rails.filter(rail => not ends.has(rail.from) and not ends.has(rail.to))
}

// Presses one button 12 times, as the page would.
fn keep_pressing(start: Layout, fixed: [Segment], place: Size, mm: Int) {
  var layout = copy start, gap = gaps.find(start.rails, fixed)[place]
  for _ in 0..12 {
    others = bystanders(gap, layout.rails)
    tuned = press(gap, place, mm, layout, fixed) catch _ { return }
    layout = tuned.layout
    next = arrange(layout, fixed, [], tuned)[place] else panic("the tuner has gone")
    expect gaps.find(layout.rails, fixed).has(next)
    expect next.width() == gap.width() + mm and next.middle().distance(gap.middle()) < 10.0
    expect others.all(rail => layout.rails.has(rail) and clearance(next, rail) >= 0.01)
    gap = next
  }
}

test "among any rails, a tuner stays with its own gap, and moves no rail of another" (
  ends: Tangle,
  has_joints: Bool,
) {
  set_time_limit(120s)
  (layout, fixed) = (tangled(ends, has_joints), levels.all[7].scene.solids())
  for place, gap in gaps.find(layout.rails, fixed) {
    if gap.width() <= gaps.widest_gap - 12 { keep_pressing(layout, fixed, place, 1) }
    if gap.width() > 12 { keep_pressing(layout, fixed, place, -1) }
  }
}

test "a press is refused if another rail's end would take over the gap" {
  wall = [line(500, 150, 500, 290)]
  layout = Layout([line(400, 270, 438, 270), line(400, 271, 437, 270)], 500)
  [gap] = gaps.find(layout.rails, wall) else panic("one gap")
  expect press(gap, 0, 1, layout, wall) fails Refusal.loses_its_tag
  expect press(gap, 0, -1, layout, wall).gap.width() == 57
}

test "every gap of every solution can be tuned by 3 mm either way" {
  level = levels.all[each(0..levels.all.size)]
  (start, fixed) = (Layout(level.solution, 5000), level.scene.solids())
  for place, gap in gaps.find(start.rails, fixed) {
    for mm in [1, -1] {
      var tuned = Tuned { gap, place, layout: start }
      for _ in 0..3 { tuned = press(tuned.gap, place, mm, tuned.layout, fixed) }
      expect tuned.gap.width() == gap.width() + 3 * mm
    }
  }
}

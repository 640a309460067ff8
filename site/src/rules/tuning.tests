import ./grid { line }
import ./helpers { click_with_cut }
import ./layout { Refusal }
import ./levels
import ./numbering { Held, arrange }

test "on any slope, a clicked gap is 22 mm and changes a millimeter at a time" {
  whole = Layout([line(100, 150, 500, 150.0 + F64(each(0..30)) * 11.0)], 600)
  var parted = click_with_cut(whole, whole.rails[0].middle())
  for (change, width) in [(0, 22), (1, 23), (1, 24), (-1, 23)] {
    parted = resize(gaps.find(parted.rails, [])[0], change, parted)
    expect gaps.find(parted.rails, []).map(gap => gap.width()) == [width]
  }
}

test "narrowing a gap takes ink" {
  dry = Layout([line(100, 200, 200, 200), line(230, 200, 330, 200)], 200)
  expect resize(gaps.find(dry.rails, [])[0], -1, dry) fails Refusal.out_of_ink
}

test "tuning keeps a bend joined, and slides a rail that passes a bar's tip" {
  level = line(100, 330, 600, 330)
  bent = Layout([level, line(200, 200, 300, 300), line(300, 300, 400, 200)], 900)
  expect resize(gaps.find(bent.rails, [])[0], 1, bent).rails
    == [line(200, 200, 300, 299), line(400, 200, 300, 299), level]
  expect resize(gaps.find([level], [line(500, 150, 500, 290)])[0], 1, Layout([level], 500)).rails
    == [line(100, 331, 600, 331)]
}

type Offset = Int where 0 <= it <= 150
type Tangle = List<(Offset, Offset, Offset, Offset)> where 2 <= it.size <= 5

// These lie around the tip of level 8's bar. Every other rail is joined to the one before it.
fn tangled(ends: Tangle, has_joints: Bool) -> Layout {
  var rails = List<Segment>()
  for index, (a, b, c, d) in ends {
    var rail = line(F64(400 + a), F64(270 + b), F64(400 + c), F64(270 + d))
    if has_joints and index % 2 == 1 { rail.from = rails[index - 1].to }
    rails.push(rail)
  }

  Layout(rails.filter(rail => rail.length() >= 8.0), 5000)
}

fn clearance(gap: Gap, rail: Segment) -> F64 {
  min(rail.distance(gap.near_side), rail.distance(gap.far_side))
}

// The rails that are no side of the gap, and aren't joined to one.
fn bystanders(gap: Gap, rails: [Segment]) -> List<Segment> {
  ends = rails.filter(rail => clearance(gap, rail) < 0.01).flat_map(rail => [rail.from, rail.to])
  rails.filter(rail => not ends.has(rail.from) and not ends.has(rail.to))
}

// Presses one button 12 times, as the page would.
fn keep_pressing(start: Layout, fixed: [Segment], seat: Size, mm: Int) {
  var layout = copy start, gap = gaps.find(start.rails, fixed)[seat]
  for _ in 0..12 {
    others = bystanders(gap, layout.rails)
    tuned = press(gap, mm, layout, fixed) catch _ { return }
    layout = tuned.layout
    next =
      arrange(layout, fixed, [], Held { tuned, seat })[seat]?.gap else panic("the tuner has gone")
    expect gaps.find(layout.rails, fixed).has(next)
    expect next.width() == gap.width() + mm and next.middle().distance(gap.middle()) < 10.0
    expect others.all(rail => layout.rails.has(rail) and clearance(next, rail) >= 0.01)
    gap = next
  }
}

test "among any rails, a tuner stays with its own gap, and moves no rail of another" (
  ends: Tangle,
  has_joints: Bool,
) {
  set_time_limit(120s)
  (layout, fixed) = (tangled(ends, has_joints), levels.all[7].scene.solids())
  for seat, gap in gaps.find(layout.rails, fixed) {
    if gap.width() <= gaps.widest_gap - 12 { keep_pressing(layout, fixed, seat, 1) }
    if gap.width() > 12 { keep_pressing(layout, fixed, seat, -1) }
  }
}

test "a press is refused if another rail's end would take over the gap" {
  wall = [line(500, 150, 500, 290)]
  layout = Layout([line(400, 270, 438, 270), line(400, 271, 437, 270)], 500)
  [gap] = gaps.find(layout.rails, wall) else panic("one gap")
  expect press(gap, 1, layout, wall) fails LosesItsTag {}
  expect press(gap, -1, layout, wall).gap.width() == 57
}

test "every gap of every solution can be tuned by 3 mm either way" {
  level = levels.all[each(0..levels.all.size)]
  (start, fixed) = (Layout(level.solution, 5000), level.scene.solids())
  for gap in gaps.find(start.rails, fixed) {
    for mm in [1, -1] {
      var tuned = Tuned { gap, layout: start }
      for _ in 0..3 { tuned = press(tuned.gap, mm, tuned.layout, fixed) }
      expect tuned.gap.width() == gap.width() + 3 * mm
    }
  }
}

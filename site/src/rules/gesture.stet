// What a drag on the board does to the rails. A gesture is always applied to the layout that it
// began on, so one that's called off leaves nothing behind.
import ./clearance { thickness }
import ./gaps
import ./grid { Point, Segment }
import ./layout { Layout, Refusal, ink_for, onto_paper, shortest_rail }
import ./vector { Vector }

// These are in millimeters.
const snap_distance = 8.0
const shortest_drag = 6.0
const least_cut = 0.5
pub const clicked_gap = 22

// Each is under half a step of the grid, so it only sways which way a cut's new ends are rounded.
const nudges = [
  Vector(0, 0), Vector(0.03, 0.03), Vector(0.03, -0.03), Vector(-0.03, 0.03), Vector(-0.03, -0.03),
]

pub type Tool = draw | move | cut | erase

// Each index is that of a rail. When one end is stretched, the other is its anchor.
type Grip =
  | new_rail
  | stretch(index: Int, anchor: Point, end: Point)
  | slide(Int)
  | cut(Int)
  | erase(Int)

pub type Gesture { grip: Grip, start: Vector, pub pointer: Vector }

// Returns none if the tool needs a rail, and there isn't one within reach.
pub fn Gesture.begin(tool: Tool, rails: [Segment], place: Vector, reach: F64) -> Gesture? {
  index = rail_near(rails, place, reach)
  grip: Grip = match tool {
    :draw => :new_rail
    :move => grab(rails, try index, place, reach)
    :cut => :cut(try index)
    :erase => :erase(try index)
  }

  Gesture { grip, start: place, pointer: place }
}

pub fn rail_near(rails: [Segment], place: Vector, reach: F64) -> Int? {
  nearest = try rails.min_by(rail => rail.distance(place))
  if nearest.distance(place) > reach { return none }
  try rails.find(nearest)
}

fn grab(rails: [Segment], index: Int, place: Vector, reach: F64) -> Grip {
  rail = rails[index]
  is_nearer_start = rail.from.place().distance(place) < rail.to.place().distance(place)
  (end, anchor) = if is_nearer_start { (rail.from, rail.to) } else { (rail.to, rail.from) }

  // All of a short rail is within reach of an end, so its middle third is kept for sliding it.
  is_at_end = end.place().distance(place) <= reach
    and end.place().distance(rail.closest_to(place)) <= rail.length() / 3.0
  if is_at_end { :stretch(index, anchor, end) } else { :slide(index) }
}

// Returns the layout as it would be if the gesture ended now. A rail's end snaps to the ends of the
// other rails, and to those of the guides.
pub fn Gesture.apply(self, before: Layout, guides: [Segment], fixed: [Segment]) -> Layout {
  var rails = copy before.rails
  shift = @pointer - @start
  match @grip {
    :new_rail => {
      if before.ink_left() < shortest_rail { fail Refusal.out_of_ink }
      magnets = rails + guides
      rails.push(reach_for(snap(@start, magnets), snap(@pointer, magnets), before.ink_left()))
    }
    :stretch(index, anchor, end) => {
      if shift == Vector {} { return before }
      ink = before.ink_left() + ink_for(rails.remove(index))
      rails.push(reach_for(anchor, snap(end.place() + shift, rails + guides), ink))
    }
    :slide(index) => rails[index] = slid(rails[index], shift)
    :cut(index) => {
      rail = rails.remove(index)
      choices =
        nudges.map(nudge => Layout(copy rails + cut(rail, @start, @pointer, nudge), before.ink))
      return steadiest(choices, before, fixed)
    }
    :erase(index) => _ = rails.remove(index)
  }

  Layout(rails, before.ink)
}

fn snap(place: Vector, magnets: [Segment]) -> Point {
  ends = magnets.flat_map(magnet => [magnet.from.place(), magnet.to.place()])
  nearest = ends.min_by(end => end.distance(place)) else place
  Point.nearest(onto_paper(if nearest.distance(place) <= snap_distance { nearest } else { place }))
}

// The rail stops short if the ink runs out.
fn reach_for(from: Point, to: Point, ink: Int) -> Segment {
  whole = Segment { from, to }
  if ink_for(whole) <= ink { return whole }
  Segment.between(from.place(), from.place().toward(to.place(), F64(ink) / whole.length()))
}

// The rail keeps its length and its slope, so it stops when either end meets the paper's edge.
fn slid(rail: Segment, shift: Vector) -> Segment {
  span = rail.to.place() - rail.from.place()
  from = onto_paper(rail.from.place() + shift)
  to = Point.nearest(onto_paper(from + span)).place()
  Segment.between(to - span, to)
}

// Returns what's left on either side of a gap that's a whole number of millimeters wide.
fn cut(rail: Segment, start: Vector, pointer: Vector, nudge: Vector) -> List<Segment> {
  origin = rail.from.place()
  direction = (rail.to.place() - origin).direction()
  dragged = (pointer - start).dot(direction).round()
  is_click = dragged.abs() < shortest_drag
  middle = (start - origin).dot(direction) + if is_click { 0.0 } else { dragged / 2.0 }
  width = if is_click { F64(clicked_gap) } else { dragged.abs() }

  // The rails' rounded tips reach into the gap, so a little more than its width is taken out.
  half = (width + F64(thickness)) / 2.0
  if min(middle + half, rail.length()) - max(middle - half, 0.0) < least_cut { return [rail] }
  [(0.0, middle - half), (middle + half, rail.length())]
    .filter(((from, to)) => to - from >= shortest_rail)
    .map(((from, to)) => {
      Segment.between(origin + direction * from + nudge, origin + direction * to + nudge)
    })
}

// Rounding a cut's ends tilts the rest of the rail by a hair, which can tip a gap that's far from
// the cut into being measured somewhere else. This takes the first choice that moves the fewest
// gaps.
fn steadiest(choices: [Layout], before: Layout, fixed: [Segment]) -> Layout {
  earlier = gaps.find(before.rails, fixed)
  var moved = List<Int>()
  for choice in choices {
    found = gaps.find(choice.rails, fixed)
    moved.push(earlier.count(gap => gap.position_among(found) is none))
    if moved.last() == 0 { break }
  }

  choices[moved.find_min_by(count => count) else panic("there's a choice")]
}

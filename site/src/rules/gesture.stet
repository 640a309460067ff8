// What a drag on the board does to the rails. A gesture is always applied to the layout that it
// began on, so one that's called off leaves nothing behind.
import ./cutting
import ./grid { Point, Segment }
import ./layout { Layout, Refusal, ink_for, onto_paper, shortest_rail }
import ./vector { Vector }

// This is in millimeters.
const snap_distance = 8.0

pub type Tool = draw | move | cut | erase

// Each index is that of a rail. When one end is stretched, the other is its anchor. A cut has the
// level's fixed solids, so that it can leave the gaps beside them where they are.
type Grip =
  | new_rail
  | stretch(index: Int, anchor: Point, end: Point)
  | slide(Int)
  | cut(index: Int, fixed: List<Segment>)
  | erase(Int)

pub type Gesture { grip: Grip, start: Vector, pub pointer: Vector }

// Returns none if the tool needs a rail, and there isn't one in range.
pub fn Gesture.begin(
  tool: Tool,
  rails: [Segment],
  fixed: [Segment],
  place: Vector,
  range: F64,
) -> Gesture? {
  index = rail_near(rails, place, range)
  grip: Grip = match tool {
    :draw => :new_rail
    :move => grab(rails, try index, place, range)
    :cut => :cut(try index, fixed)
    :erase => :erase(try index)
  }

  Gesture { grip, start: place, pointer: place }
}

pub fn rail_near(rails: [Segment], place: Vector, range: F64) -> Int? {
  nearest = try rails.min_by(rail => rail.distance(place))
  if nearest.distance(place) > range { return none }
  try rails.find(nearest)
}

fn grab(rails: [Segment], index: Int, place: Vector, range: F64) -> Grip {
  rail = rails[index]
  is_nearer_start = rail.from.place().distance(place) < rail.to.place().distance(place)
  (end, anchor) = if is_nearer_start { (rail.from, rail.to) } else { (rail.to, rail.from) }

  // All of a short rail is in range of an end, so its middle third is kept for sliding it.
  is_at_end = end.place().distance(place) <= range
    and end.place().distance(rail.closest_to(place)) <= rail.length() / 3.0
  if is_at_end { :stretch(index, anchor, end) } else { :slide(index) }
}

// Returns the layout as it would be if the gesture ended now. A rail's end snaps to the ends of the
// other rails, and to those of the guides.
pub fn Gesture.apply(self, before: Layout, guides: [Segment]) -> Layout {
  var rails = copy before.rails
  shift = @pointer - @start
  match @grip {
    :new_rail => {
      if before.ink_left() < shortest_rail { fail Refusal.out_of_ink }
      magnets = rails + guides
      rails.push(rail_toward(snap(@start, magnets), snap(@pointer, magnets), before.ink_left()))
    }
    :stretch(index, anchor, end) => {
      if shift == Vector {} { return before }
      ink = before.ink_left() + ink_for(rails.remove(index))
      rails.push(rail_toward(anchor, snap(end.place() + shift, rails + guides), ink))
    }
    :slide(index) => rails[index] = slid(rails[index], shift)
    :cut(index, fixed) => return cutting.cut(before, index, @start, @pointer, fixed)
    :erase(index) => _ = rails.remove(index)
  }

  Layout(rails, before.ink)
}

fn snap(place: Vector, magnets: [Segment]) -> Point {
  ends = magnets.flat_map(magnet => [magnet.from.place(), magnet.to.place()])
  nearest = ends.min_by(end => end.distance(place)) else place
  Point.nearest(onto_paper(if nearest.distance(place) <= snap_distance { nearest } else { place }))
}

// The rail stops short if the ink runs out.
fn rail_toward(from: Point, to: Point, ink: Int) -> Segment {
  whole = Segment { from, to }
  if ink_for(whole) <= ink { return whole }
  Segment.between(from.place(), from.place().toward(to.place(), F64(ink) / whole.length()))
}

// The rail keeps its length and its slope, so it stops when either end meets the paper's edge.
fn slid(rail: Segment, shift: Vector) -> Segment {
  span = rail.to.place() - rail.from.place()
  from = onto_paper(rail.from.place() + shift)
  to = Point.nearest(onto_paper(from + span)).place()
  Segment.between(to - span, to)
}

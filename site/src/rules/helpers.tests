// Steps that the rules' tests share. Places are in the board's millimeters.
import ./gaps { Gap }
import ./gesture { Gesture, Tool }
import ./grid { Segment }
import ./layout { Layout }
import ./numbering { Numbered }
import ./vector { Vector }

// Makes one whole gesture. It gives none if the tool needs a rail, and finds none in range.
pub fn stroke(tool: Tool, before: Layout, from: Vector, to: Vector, range: F64) -> Layout? {
  var gesture = try Gesture.begin(tool, before.rails, [], from, range)
  gesture.pointer = to
  gesture.apply(before, [])
}

// The place has to be on a rail, or near one.
pub fn click_with_cut(before: Layout, place: Vector) -> Layout {
  stroke(:cut, before, place, place, 10.0) else panic("missed")
}

// Drags with a range of 10 mm, and gives the rails that are left.
pub fn dragged(tool: Tool, rails: [Segment], drag: Segment, ink: Size = 500) -> List<Segment> {
  before = Layout(rails, ink)
  (stroke(tool, before, drag.from.place(), drag.to.place(), 10.0) else before).rails
}

// Numbers the gaps in the order given.
pub fn numbered(gaps: [Gap]) -> List<Numbered> {
  List.filled_by(gaps.size, index => Numbered { gap: gaps[index], number: index + 1 })
}

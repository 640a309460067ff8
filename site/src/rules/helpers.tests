// Steps that the rules' tests share. Places are in the board's millimeters.
import ./gesture { Gesture, Tool }
import ./layout { Layout }
import ./vector { Vector }

// Makes one whole gesture. It gives none if the tool needs a rail, and finds none in range.
pub fn stroke(tool: Tool, before: Layout, from: Vector, to: Vector, range: F64) -> Layout? {
  var gesture = try Gesture.begin(tool, before.rails, from, range)
  gesture.pointer = to
  gesture.apply(before, [], [])
}

// The place has to be on a rail, or near one.
pub fn click_with_cut(before: Layout, place: Vector) -> Layout {
  stroke(:cut, before, place, place, 10.0) else panic("missed")
}

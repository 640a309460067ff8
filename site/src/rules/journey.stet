// The gaps that one coin reaches on its way.
must only panic explicitly

import ./coins { Kind }
import ./gaps { Gap }
import ./vector { Vector }

// It has the position of each gap that the coin has reached, in the order first reached, and
// whether the coin has crossed that gap's line.
pub type Journey { pub readonly reached: Map<Int, Bool> }

pub fn Journey.new() -> Journey { Journey { reached: Map() } }

pub fn Journey.has_crossed(self, position: Int) -> Bool { @reached.get(position) == true }

// Takes in one tick's move.
pub fn Journey.follow(edit self, gaps: [Gap], kind: Kind, from: Vector, to: Vector) {
  for position, gap in gaps {
    // A move is far shorter than the reach, so one that crosses a line ends within it.
    if gap.is_reached_by(kind, to) {
      @reached[position] = @has_crossed(position) or gap.is_crossed_by(from, to)
    }
  }
}

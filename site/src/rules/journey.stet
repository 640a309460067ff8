// The gaps that one coin reaches on its way.
must only panic explicitly

import ./currency { Kind }
import ./gaps { Gap }
import ./vector { Vector }

// It has the index, among the recording's gaps, of each one that the coin has reached, in the order
// first reached, and whether the coin has crossed that gap's line.
pub type Journey { pub readonly reached: Map<Int, Bool> }

pub fn Journey.new() -> Journey { Journey { reached: Map() } }

pub fn Journey.has_crossed(self, index: Int) -> Bool { @reached.get(index) == true }

// A move adds just the gaps that it reaches and the lines that it crosses, and forgets none.
pub spec fn Journey.has_followed(
  self,
  before: Journey,
  gaps: [Gap],
  kind: Kind,
  from: Vector,
  to: Vector,
) -> Bool {
  every index, gap in gaps {
    is_reached = gap.is_reached_by(kind, to)
    @reached.has(index) == (before.reached.has(index) or is_reached)
      and @has_crossed(index)
        == (before.has_crossed(index) or (is_reached and gap.is_crossed_by(from, to)))
  }
}

// Takes in one tick's move.
pub fn Journey.follow(edit self, gaps: [Gap], kind: Kind, from: Vector, to: Vector) {
  claim @has_followed(old self, gaps, kind, from, to)

  for index, gap in gaps {
    invariant @has_followed(old self, gaps[..index], kind, from, to)
    invariant every later in index..gaps.size { @reached.get(later) == (old @reached).get(later) }

    // A move is far shorter than the reach, so one that crosses a line ends within it.
    if gap.is_reached_by(kind, to) {
      @reached[index] = @has_crossed(index) or gap.is_crossed_by(from, to)
    }
  }
}

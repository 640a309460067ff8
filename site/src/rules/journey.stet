// The gaps that one coin reaches on its way.
must only panic explicitly

import ./coins { Kind }
import ./gaps { Gap }
import ./vector { Vector }

// It has the position of each gap that the coin has reached, in the order first reached, and
// whether the coin has crossed that gap's line.
pub type Journey { pub readonly reached: Map<Int, Bool> }

pub fn Journey.new() -> Journey { Journey { reached: Map() } }

pub fn Journey.has_crossed(self, position: Int) -> Bool { @reached.get(position) == true }

// A move adds just the gaps that it reaches and the lines that it crosses, and forgets none.
pub spec fn Journey.has_followed(
  self,
  before: Journey,
  gaps: [Gap],
  kind: Kind,
  from: Vector,
  to: Vector,
) -> Bool {
  every position, gap in gaps {
    is_reached = gap.is_reached_by(kind, to)
    @reached.has(position) == (before.reached.has(position) or is_reached)
      and @has_crossed(position)
        == (before.has_crossed(position) or (is_reached and gap.is_crossed_by(from, to)))
  }
}

// Takes in one tick's move.
pub fn Journey.follow(edit self, gaps: [Gap], kind: Kind, from: Vector, to: Vector) {
  claim @has_followed(old self, gaps, kind, from, to)

  for position, gap in gaps {
    invariant @has_followed(old self, gaps[..position], kind, from, to)
    invariant every later in position..gaps.size {
      @reached.get(later) == (old @reached).get(later)
    }

    // A move is far shorter than the reach, so one that crosses a line ends within it.
    if gap.is_reached_by(kind, to) {
      @reached[position] = @has_crossed(position) or gap.is_crossed_by(from, to)
    }
  }
}

// Decides the number of each gap on show, and where its tuner sits. Gaps are counted off in three
// ways, and each has its own word:
//
// - A `number` counts from 1. It's the only one that the player sees.
// - A `seat` counts from 0 along the tuners, including any blanks between them.
// - An `index` counts from 0 along a recording's gaps, which are always from left to right.
import ./gaps { Gap }
import ./grid { Segment }
import ./layout { Layout }
import ./tuning { Tuned }

pub data Numbered { gap: Gap, number: Int }

// The latest press, and the seat of its tuner.
pub data Held { tuned: Tuned, seat: Size }

// Gives the gap in each seat, or none for a blank. Gaps go from left to right, unless a trial has
// numbered these same rails, in which case they go in that order.
//
// Either way, the one that was tuned last keeps its seat until the rails change in some other way,
// so that its buttons stay under the player's hand. That holds if it passes another gap, and if so
// many others lose their tags that there are blanks before it.
pub fn arrange(
  layout: Layout,
  fixed: [Segment],
  in_the_trial: [Numbered],
  held: Held?,
) -> List<Numbered?> {
  var found = gaps.find(layout.rails, fixed)
  found.sort_by(gap => number_of(gap, in_the_trial) else (in_the_trial.size + 1))
  var seats = found.map(gap => some(gap))
  if held is some(Held { tuned, seat }) and tuned.layout == layout and found.has(tuned.gap) {
    seats.retain(other => other != tuned.gap)
    while seats.size < seat { seats.push(none) }
    seats.insert(seat, tuned.gap)
  }

  count_off(seats)
}

fn count_off(seats: [Gap?]) -> List<Numbered?> {
  // Each gap stays in its seat, and they're numbered 1, 2, 3 and so on, passing over the blanks.
  claim result.size == seats.size
  claim every seat, seated in result { identical(seated?.gap, seats[seat]) }
  claim every seat, seated in result {
    if seated is some(shown) {
      shown.number == seats[..seat].count(gap => gap is not none) + 1
    }
  }

  var numbered = List<Numbered?>(), number = 1
  for seated in seats {
    numbered.push(seated.map(gap => Numbered { gap, number }))
    if seated is not none { number += 1 }
  }

  numbered
}

// A gap has the number of whichever gap on show has its line.
pub fn number_of(gap: Gap, shown: [Numbered]) -> Int? {
  claim match result {
    some(number) => any other in shown { other.number == number and other.gap.has_line_of(gap) }
    none => every other in shown { not other.gap.has_line_of(gap) }
  }

  shown.first_where(other => other.gap.has_line_of(gap))?.number
}

// What a gap's tag, tuner and counts are marked with. The sign tells it from a width.
pub fn mark(number: Int) -> Text { "#{number}" }

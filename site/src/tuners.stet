// The gaps on show, with their numbers and their tuners' seats, and what pressing a tuner does.
import widgets/toasts
import ./drafting
import ./game
import ./playback
import ./rules/layout { Refusal }
import ./rules/numbering { Held, Numbered }
import ./rules/tuning { LosesItsTag }

var held: Held? = none

// When a trial's rails return, so do the numbers that its gaps had.
live in_the_trial: List<Numbered> = if playback.is_outdated {
  []
} else {
  playback.latest?.numbered_gaps else []
}

// A blank seat is none.
pub live seats = numbering.arrange(drafting.shown, game.fixed, @in_the_trial, @held)
pub live numbered_gaps = @seats.filter_map(seated => seated)

// Widens the gap by this many millimeters, or narrows it if that's negative.
pub fn tune(seat: Size, mm: Int) {
  // During a stroke, the listed gaps are those of rails that haven't been drawn yet.
  if drafting.stroke is not none { return }
  gap = @seats[seat]?.gap else panic("a blank has no buttons")
  tuned = tuning.press(gap, mm, game.drawn, game.fixed) catch failure {
    return match failure {
      Refusal(refusal) => drafting.explain(refusal)
      LosesItsTag(_) => toasts.show("That would take away this gap's tag. Use Move to go further.")
    }
  }

  drafting.commit(tuned.layout)
  @held = Held { tuned, seat }
}

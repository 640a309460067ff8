// The gaps on show, in the order of their tuners, and what pressing a tuner does.
import widgets/toasts
import ./drafting
import ./game
import ./playback
import ./rules/gaps { Gap }
import ./rules/layout { Refusal }
import ./rules/tuning { Held, LosesItsTag }

var held: Held? = none

// When a trial's rails return, so do the numbers that its gaps had.
live trial_gaps: List<Gap> = if playback.latest is some(latest) and not playback.is_outdated {
  latest.numbered_gaps
} else {
  []
}

pub live all = tuning.arrange(drafting.shown, game.fixed, @trial_gaps, @held)
pub live openings = @all.filter_map(gap => gap)

// A gap is numbered by its position among the gaps, which leaves out any blanks before its tuner.
pub fn position_at(place: Size) -> Int { @all[..place].count(gap => gap is not none) }

// Widens the gap by this many millimeters, or narrows it if that's negative.
pub fn tune(place: Size, mm: Int) {
  // During a stroke, the listed gaps are those of rails that haven't been drawn yet.
  if drafting.stroke is not none { return }
  gap = @all[place] else panic("a blank has no buttons")
  tuned = tuning.press(gap, mm, game.drawn, game.fixed) catch failure {
    return match failure {
      Refusal(refusal) => drafting.explain(refusal)
      LosesItsTag(_) => toasts.show("That would take away this gap's tag. Use Move to go further.")
    }
  }

  drafting.commit(tuned.layout)
  @held = Held { tuned, place }
}

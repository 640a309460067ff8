// One shake of the pig: its trial, the rails that it was for, and what came of it.
import ./advice { Story }
import ./counts { Counts }
import ./layout { Layout }
import ./numbering { Numbered }
import ./recording { Recording }
import ./tally { Stars }

pub data Attempt {
  recording: Recording,
  layout: Layout,                 // The rails that it ran on, which may have been changed since.
  numbered_gaps: List<Numbered>,  // No result depends on the numbers.
}

pub data Results {
  stars: Stars,
  ink_used: Int,
  counts: List<Counts>,  // There's one for each of the trial's gaps.
  story: Story?,         // There's none if every coin was sorted.
}

// There are none until the trial has ended.
pub fn Attempt.results(self, par: Int) -> Results? {
  claim (result is not none) == @recording.is_finished()

  if not @recording.is_finished() { return none }
  ink_used = @layout.ink_used()
  Results {
    stars: tally.stars(tally.outcomes(@recording.trial), ink_used, par),
    ink_used,
    counts: List.filled_by(@recording.gaps.size, gap_index => Counts(@recording, gap_index)),
    story: advice.first_astray(@recording),
  }
}

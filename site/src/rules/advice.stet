// Tells the story of the first coin that went astray, and suggests a remedy by rules of thumb.
import ./counts { Passage, passage_of }
import ./gaps { Gap }
import ./grid { Point }
import ./numbering { Numbered, number_of }
import ./recording { Landing, Recording }
import ./scene { Fate, Jar }

const most_gaps_told = 3

data Visit { gap: Gap, passage: Passage }

// The visits are in the order that their gaps were first reached.
pub type Story { pub readonly landing: Landing, visits: List<Visit>, jars: List<Jar> }

pub fn first_astray(recording: Recording) -> Story? {
  claim if result is some(story) {
    story.landing.fate != :jar(story.landing.kind)
      and any other in recording.landings { identical(other, story.landing) }
  }

  claim every other in recording.landings {
    other.fate == :jar(other.kind)
      or (result is some(story)
        and (story.landing.coin == other.coin or story.landing.is_before(other)))
  }

  landing = try recording.landings.first_where(other => other.fate != :jar(other.kind))
  visits = recording.journeys[landing.coin].reached.keys().map(gap_index => Visit {
    gap: recording.gaps[gap_index],
    passage: passage_of(recording, landing.coin, gap_index) else panic("it reached the gap"),
  })

  Story { landing, visits, jars: recording.trial.scene.jars }
}

// Says what the coin did. Gaps go by their numbers among those that are on show now.
pub fn Story.told(self, shown: [Numbered]) -> Text {
  untold = max(@visits.size - most_gaps_told, 0)
  opening = if untold == 0 { "It" } else { "After {untold.with_noun("earlier gap")}, it" }
  deeds = @visits[untold..].map(visit => "{visit.passage.deed} {name(visit.gap, shown)}")
  way = if deeds.is_empty() { "" } else { "{deeds.join(", ")}, and " }
  "The first coin to go astray was a {@landing.kind.name}. {opening} {way}{ending(@landing.fate)}."
}

fn ending(fate: Fate) -> Text {
  match fate {
    :stuck => "got stuck"
    :floor => "fell on the floor"
    :jar(label) => "went in with the {label.plural}"
  }
}

fn name(gap: Gap, shown: [Numbered]) -> Text {
  match number_of(gap, shown) {
    some(number) => "gap {number}"
    none => "a gap that you've changed"
  }
}

// Gives the first remedy that applies.
pub fn Story.remedy(self, shown: [Numbered]) -> Text {
  size = @landing.kind.diameter
  own = @jars.first_where(jar => jar.kind == @landing.kind) else panic("each kind has a jar")
  if @last_tight_jam() is some(gap) {
    return "Widen {name(gap, shown)} to over {size} mm to let it through, "
      + "or else narrow that gap or lower its far side to let it roll on."
  }

  if @landing.fate == :stuck {
    return "It needs a steeper slope or a way out, at its cross."
  }

  if @last_above(own, :skipped) is some(gap) { return "Slow it down, or widen {name(gap, shown)}." }
  if @last_above(own, :too_big) is some(gap) {
    return "Widen {name(gap, shown)} to over {size} mm."
  }

  if @jars.first_where(jar => @landing.fate == :jar(jar.kind)) is some(wrong)
      and wrong.kind.diameter < size
      and @last_above(wrong, :went_through) is some(gap) {
    return "Narrow {name(gap, shown)} to under {size} mm."
  }

  "Its jar is further {if own.middle() < @landing.place.x { "left" } else { "right" }}."
}

// The last gap where the coin jammed, and whose tag in the trial didn't say that it fits.
fn Story.last_tight_jam(self) -> Gap? {
  // It's never a gap that was already wider than the coin.
  claim match result {
    some(gap) => gap.width() <= @landing.kind.diameter
      and any visit in @visits { visit.passage == :jammed and identical(visit.gap, gap) }
    none => every visit in @visits {
      visit.passage != :jammed or visit.gap.width() > @landing.kind.diameter
    }
  }

  @visits.last_where(visit => visit.passage == :jammed and not visit.gap.fits(@landing.kind))?.gap
}

// The last gap above the jar where the coin did this. Its middle is taken on the grid, so that
// rounding can't tip a gap that's straight over a rim to one side.
fn Story.last_above(self, jar: Jar, passage: Passage) -> Gap? {
  visit = try @visits.last_where(other => {
    other.passage == passage and jar.left < Point.nearest(other.gap.middle()).place().x < jar.right
  })

  visit.gap
}

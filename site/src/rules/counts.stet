// What the coins of a trial did at each gap.
import ./currency { Kind }
import ./gaps { Gap }
import ./recording { Recording }

pub table Passage | label: Str     | deed: Str {
  jammed          | "Jammed"       | "jammed at"
  went_through    | "Went through" | "went through"
  skipped         | "Skipped"      | "skipped"
  too_big         | "Too big"      | "was too big for"
}

// What one of the recording's coins did at one of its gaps, or none if it never reached it.
pub fn passage_of(recording: Recording, coin_index: Size, gap_index: Size) -> Passage? {
  spec journey = recording.journeys[coin_index]
  claim (result is not none) == journey.reached.has(gap_index)
  claim if result == :went_through { journey.has_crossed(gap_index) }
  claim if result == :jammed { recording.trial.coins[coin_index].fate == :stuck }

  coin = recording.trial.coins[coin_index]
  gap = recording.gaps[gap_index]
  has_crossed = try recording.journeys[coin_index].reached.get(gap_index)
  if coin.fate == :stuck and gap.is_reached_by(coin.kind, coin.center.place()) { return :jammed }
  if has_crossed { return :went_through }
  if gap.fits(coin.kind) { :skipped } else { :too_big }
}

data Meeting { kind: Kind, passage: Passage? }

// There's a meeting for each of the trial's coins.
pub type Counts { pub readonly gap: Gap, meetings: List<Meeting> }

pub fn Counts.new(recording: Recording, gap_index: Size) -> Counts {
  claim identical(result.gap, recording.gaps[gap_index])
  claim result.meetings.size == recording.trial.coins.size
  claim every i, meeting in result.meetings {
    meeting.kind == recording.trial.coins[i].kind
      and meeting.passage == passage_of(recording, i, gap_index)
  }

  var meetings = List<Meeting>()
  for coin_index, coin in recording.trial.coins {
    meetings.push(Meeting {
      kind: coin.kind,
      passage: passage_of(recording, coin_index, gap_index),
    })
  }

  Counts { gap: recording.gaps[gap_index], meetings }
}

pub fn Counts.of(self, kind: Kind, passage: Passage) -> Int {
  @meetings.count(meeting => meeting.kind == kind and meeting.passage == passage)
}

// Between them, the four counts have each coin that reached the gap exactly once, and no other.
pub proof fn each_coin_is_counted_once(counts: Counts, kind: Kind) {
  claim counts.of(kind, :jammed)
      + counts.of(kind, :went_through)
      + counts.of(kind, :skipped)
      + counts.of(kind, :too_big)
    == counts.meetings.count(meeting => meeting.kind == kind and meeting.passage is not none)
}

// A gap keeps its counts, whatever its number becomes, while its line is where it was.
pub fn kept_by(gap: Gap, all: [Counts]) -> Counts? {
  claim match result {
    some(kept) => gap.has_line_of(kept.gap)
    none => every counts in all { not gap.has_line_of(counts.gap) }
  }

  all.first_where(counts => gap.has_line_of(counts.gap))
}

// Gives lines such as "Too big: 4 quarters, 1 dollar", leaving out zeros.
pub fn Counts.lines(self) -> List<Text> {
  var lines = List<Text>()
  for passage in Passage.all {
    kinds = Kind.all.filter(kind => @of(kind, passage) > 0)
    if kinds.is_empty() { continue }
    coins = kinds.map(kind => kind.counted(@of(kind, passage))).join(", ")
    lines.push("{passage.label}: {coins}")
  }

  if lines.is_empty() { ["Nothing reached it."] } else { lines }
}

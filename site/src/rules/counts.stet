// What the coins of a trial did at each gap.
import ./coins { Kind }
import ./gaps { Gap }
import ./recording { Recording }

pub table Passage | label: Str     | deed: Str {
  jammed          | "Jammed"       | "jammed at"
  went_through    | "Went through" | "went through"
  skipped         | "Skipped"      | "skipped"
  too_big         | "Too big"      | "was too big for"
}

// What the coin with this index did at the gap in this position, or none if it never reached it.
pub fn passage_of(recording: Recording, index: Size, position: Size) -> Passage? {
  coin = recording.trial.coins[index]
  gap = recording.gaps[position]
  has_crossed = try recording.journeys[index].reached.get(position)
  if coin.fate == :stuck and gap.is_reached_by(coin.kind, coin.center.place()) { return :jammed }
  if has_crossed { return :went_through }
  if gap.fits(coin.kind) { :skipped } else { :too_big }
}

data Meeting { kind: Kind, passage: Passage? }

// There's a meeting for each of the trial's coins.
pub type Counts { pub readonly gap: Gap, meetings: List<Meeting> }

pub fn Counts.new(recording: Recording, position: Size) -> Counts {
  var meetings = List<Meeting>()
  for index, coin in recording.trial.coins {
    meetings.push(Meeting { kind: coin.kind, passage: passage_of(recording, index, position) })
  }

  Counts { gap: recording.gaps[position], meetings }
}

pub fn Counts.of(self, kind: Kind, passage: Passage) -> Int {
  @meetings.count(meeting => meeting.kind == kind and meeting.passage == passage)
}

// A gap keeps its counts, whatever its number becomes, while its line is where it was.
pub fn kept_by(gap: Gap, all: [Counts]) -> Counts? {
  all.first_where(counts => gap.has_line_of(counts.gap))
}

// Gives lines such as "Too big: 4 quarters, 1 dollar", leaving out zeros.
pub fn Counts.lines(self) -> List<Text> {
  var lines = List<Text>()
  for passage in Passage.all {
    kinds = Kind.all.filter(kind => @of(kind, passage) > 0)
    if kinds.is_empty() { continue }
    coins = kinds.map(kind => kind.counted(@of(kind, passage))).join(", ")
    lines.push("{passage.label}: {coins}")
  }

  if lines.is_empty() { ["Nothing reached it."] } else { lines }
}

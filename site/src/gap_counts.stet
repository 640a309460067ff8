// What the latest trial's coins did at each gap. It's a list of its own, below all of the tuners,
// so that it never moves one.
import ./gap_list { GapNumber }
import ./playback
import ./rules/counts { Counts }
import ./rules/numbering { Numbered }
import ./tuners

pub view GapCounts() {
  live kept = tuners.seats.map(seated => with_counts(try seated))

  if @kept.any(found => found is not none) {
    <section class="counts" aria-label="What happened at each gap">
      <OutdatedMark/>
      <ul role="list">
        for seat, found in @kept key seat {
          match found {
            some((number, own)) => <Entry number={number} lines={own.lines()}/>
            // A blank keeps the later gaps' counts under their tuners.
            none => <li aria-hidden="true"></li>
          }
        }
      </ul>
    </section>
  }
}

// Gives a gap's number and its counts, if it has any.
fn with_counts(shown: Numbered) -> (Int, Counts)? {
  (shown.number, try counts.kept_by(shown.gap, try playback.results?.counts))
}

view Entry(number: Int, lines: List<Text>) {
  <li class="entry">
    <GapNumber number={number}/>
    <div>
      for line in lines { <p>{line}</p> }
    </div>
  </li>
}

pub view OutdatedMark() {
  if playback.is_outdated { <small class="outdated">"From before your changes"</small> }
}

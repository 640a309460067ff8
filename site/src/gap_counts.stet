// What the latest trial's coins did at each gap. It's a list of its own, below all of the tuners,
// so that it never moves one.
import ./gap_list { GapNumber }
import ./playback
import ./rules/counts
import ./tuners

pub view GapCounts() {
  live kept = tuners.all.map(gap => counts.kept_by(try gap, try playback.results?.counts))

  if @kept.any(found => found is not none) {
    <section class="counts" aria-label="What happened at each gap">
      <OutdatedMark/>
      <ul role="list">
        for place, found in @kept key place {
          match found {
            some(own) => <Entry position={tuners.position_at(place)} lines={own.lines()}/>
            // A blank keeps the later gaps' counts under their tuners.
            none => <li aria-hidden="true"></li>
          }
        }
      </ul>
    </section>
  }
}

view Entry(position: Int, lines: List<Text>) {
  <li class="entry">
    <GapNumber position={position}/>
    <div>
      for line in lines { <p>{line}</p> }
    </div>
  </li>
}

pub view OutdatedMark() {
  if playback.is_outdated { <small class="outdated">"From before your changes"</small> }
}

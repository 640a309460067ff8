// The stars that a trial earned, and what to try next.
import icons { Icon }
import ./game
import ./gap_counts { OutdatedMark }
import ./playback
import ./rules/levels
import ./rules/tally { Stars }
import ./tuners

table headline(stars: Stars) -> Str {
  0 => "Not yet"
  1 => "Nearly there"
  2 => "Every cent!"
  3 => "Perfect, and thrifty!"
}

pub view Verdict() {
  <div class="verdict" role="status">
    if playback.results is some(results) {
      stars = results.stars
      <h3><StarRow stars={stars}/>{headline(stars)}</h3>
      <Advice/>
      if stars == 2 {
        <p>
          "That took {results.ink_used} mm of ink. "
          "Do it with {game.level.par} mm for the third star."
        </p>
      }
      if stars >= 2 { <Onward/> }
    } else {
      <ul aria-label="Goals">
        <li><StarRow stars={1}/>"Sort two thirds of the coins"</li>
        <li><StarRow stars={2}/>"Sort them all"</li>
        <li><StarRow stars={3}/>"…using at most {game.level.par} mm of ink"</li>
      </ul>
    }
  </div>
}

view Advice() {
  story = playback.results?.story else return

  <OutdatedMark/>
  <p class="story">{story.told(tuners.numbered_gaps)}</p>
  <p class="remedy">{story.remedy(tuners.numbered_gaps)}</p>
}

view Onward() {
  if game.level_index + 1 < levels.all.size {
    <button on.click={game.open(game.level_index + 1)}>
      "Next level" <Icon name={icons.arrow_right}/>
    </button>
  } else {
    <p>
      "That was the last pig. "
      "You have {levels.all.sum(level => game.best_stars(level))} of the {levels.all.size * 3} stars."
    </p>
  }
}

pub view StarRow(stars: Stars) {
  <span class="stars" role="img" aria-label={stars.with_noun("star")}>
    for star in 1..=3 { <span class.earned={star <= stars}>"★"</span> }
  </span>
}

// Where the money went.
import ./game
import ./playback
import ./rules/currency { money }
import ./rules/tally

live totals = tally.add_up(playback.outcomes)

pub view Totals() {
  <p class="takings">
    <strong>{money(@totals.sorted)}</strong>
    " of {money(game.level.scene.cents())} in the right jars"
  </p>
  <div class="shares" aria-hidden="true">
    <span class="sorted" style.flex-grow="{@totals.sorted}"></span>
    <span class="misplaced" style.flex-grow="{@totals.misplaced}"></span>
    <span class="spilled" style.flex-grow="{@totals.spilled}"></span>
    <span style.flex-grow="{@totals.to_come}"></span>
  </div>
  <dl class="totals">
    <div class="misplaced"><dt>"Wrong jar"</dt><dd>{money(@totals.misplaced)}</dd></div>
    <div class="spilled"><dt>"Spilled"</dt><dd>{money(@totals.spilled)}</dd></div>
    <div><dt>"To come"</dt><dd>{money(@totals.to_come)}</dd></div>
  </dl>
}

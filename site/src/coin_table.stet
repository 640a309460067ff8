// How each kind of coin has fared. It's also the key to the colors of the paths.
import fields { Fields }
import extra/data_table { column }
import ./game
import ./paint/mint { metal }
import ./playback
import ./rules/currency { Kind }
import ./rules/tally { Outcome }

data Line { kind: Kind, right: Text, wrong: Int, spilled: Int }
pub Line is Fields

fn line_for(kind: Kind, outcomes: [Outcome]) -> Line {
  own = outcomes.filter(coin => coin.kind == kind)
  Line {
    kind,
    right: "{own.count(coin => coin.is_sorted())}/{own.size}",
    wrong: own.count(coin => coin.is_misplaced()),
    spilled: own.count(coin => coin.is_spilled()),
  }
}

pub view CoinTable() {
  live lines = game.kinds.map(kind => line_for(kind, playback.outcomes))
  live columns = [
    column("kind", "Coin", sortable: false),
    column("right", "Right", sortable: false, numeric: true),
    column("wrong", "Wrong", sortable: false, numeric: true),
    column("spilled", "Spilled", sortable: false, numeric: true),
  ]
  live table = data_table.table(@lines, line => line.kind.name, @columns)

  <data_table.Table table={@table} label="Coins" cards={false} class="coins">
    view cell(line, field) {
      if field == "kind" {
        <KindButton kind={line.kind}/>
      } else {
        "{@table.cell_text(line, field)}"
      }
    }
  </data_table.Table>
}

view KindButton(kind: Kind) {
  <button
    class="plain kind"
    aria-pressed={playback.spotlight == kind}
    data-tip="Show only the {kind.plural}' paths"
    on.click={playback.toggle_spotlight(kind)}
  >
    <span
      class="swatch"
      style.width="{6 + kind.diameter / 4}px"
      style.background-color={metal(kind).tint}
    ></span>
    <span>"{kind.name} " <small>"{kind.diameter} mm"</small></span>
  </button>
}

// Puts what went wrong in a trial into words.
import ./coins { Kind }
import ./scene { Fate }
import ./tally { Outcome }

// Describes the most common mishap, and what usually mends it.
pub fn advise(coins: [Outcome]) -> Text? {
  lost = coins.filter(coin => coin.is_misplaced() or coin.is_spilled())
  worst = try lost.max_by(coin => lost.count(other => other == coin))
  count = lost.count(coin => coin == worst)
  "{worst.kind.counted(count)} {mishap(worst.kind, try worst.fate)}"
}

fn mishap(kind: Kind, fate: Fate) -> Text {
  match fate {
    :stuck => "got stuck. Try a steeper slope, a narrower gap, or a step down across the gap."
    :floor => "fell on the floor. Follow the paths to see where a rail should begin or end."
    :jar(label) if label.diameter > kind.diameter => "went in with the {label.plural}. "
      + "To drop out sooner, a {kind.name} needs a gentle slope and a gap of over {kind.diameter} mm."
    :jar(label) => "went in with the {label.plural}. "
      + "To roll on, a {kind.name} needs a rail whose gaps are under {kind.diameter} mm."
  }
}

// Adds up where the money went.
import ./currency { Kind }
import ./scene { Fate }
import ./trial { Trial }

// A coin has no fate while it's in the pig or on its way.
pub data Outcome { kind: Kind, fate: Fate? }

// These are in cents.
pub data Tally { sorted: Int = 0, misplaced: Int = 0, spilled: Int = 0, to_come: Int = 0 }

pub fn Tally.total(self) -> Int { @sorted + @misplaced + @spilled + @to_come }

pub fn outcomes(trial: Trial) -> List<Outcome> {
  claim result.size == trial.coins.size
  claim every i, coin in trial.coins { result[i].kind == coin.kind and result[i].fate == coin.fate }

  trial.coins.map(coin => Outcome { kind: coin.kind, fate: coin.fate })
}

pub fn Outcome.is_sorted(self) -> Bool { @fate == :jar(@kind) }

pub fn Outcome.is_misplaced(self) -> Bool { @fate is some(:jar(label)) and label != @kind }

pub fn Outcome.is_spilled(self) -> Bool { @fate == :floor or @fate == :stuck }

pub fn add_up(coins: [Outcome]) -> Tally {
  claim result.sorted == coins.sum(coin => if coin.is_sorted() { coin.kind.cents } else { 0 })
  claim result.misplaced == coins.sum(coin => if coin.is_misplaced() { coin.kind.cents } else { 0 })
  claim result.spilled == coins.sum(coin => if coin.is_spilled() { coin.kind.cents } else { 0 })
  claim result.total() == coins.sum(coin => coin.kind.cents)
  claim if coins.all(coin => coin.fate is not none) { result.to_come == 0 }

  var tally = Tally {}
  for coin in coins {
    match coin.fate {
      some(:jar(label)) if label == coin.kind => tally.sorted += coin.kind.cents
      some(:jar(_)) => tally.misplaced += coin.kind.cents
      some(:floor) | some(:stuck) => tally.spilled += coin.kind.cents
      none => tally.to_come += coin.kind.cents
    }
  }

  tally
}

// At every moment, the totals match the pig's contents. At the end, all of it has landed.
pub proof fn every_cent_is_counted(trial: Trial) {
  spec tally = add_up(outcomes(trial))
  claim tally.total() == trial.scene.cents()
  claim if trial.is_over() {
    tally.sorted + tally.misplaced + tally.spilled == trial.scene.cents()
  }
}

pub type Stars = Int where 0 <= it <= 3

// The first star goes by coins and not by money, or sending everything to the dollars' jar would
// earn it.
pub fn stars(coins: [Outcome], ink_used: Int, par: Int) -> Stars {
  claim (result >= 2) == every coin in coins { coin.fate == :jar(coin.kind) }
  claim (result == 3) == (result >= 2 and ink_used <= par)
  claim (result >= 1) == (coins.count(coin => coin.fate == :jar(coin.kind)) * 3 >= coins.size * 2)

  if coins.all(coin => coin.is_sorted()) {
    return if ink_used <= par { 3 } else { 2 }
  }

  if coins.count(coin => coin.is_sorted()) * 3 >= coins.size * 2 { 1 } else { 0 }
}

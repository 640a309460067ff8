// How fast a trial is shown. That changes when its ticks come, and nothing that happens in them.
must only panic explicitly

import ./coin { Coin, follows }
import ./trial { Trial }

const fast_speed = 4

// How many times as fast as usual the next tick is played. A countdown is never hurried, so that a
// stuck coin's wait can be seen.
pub fn speed(trial: Trial, is_fast: Bool) -> Int {
  spec is_anyone_waiting = any coin in trial.coins { coin.is_loose() and coin.watch.waited() > 0 }
  claim result == if is_fast and not is_anyone_waiting { 4 } else { 1 }

  if is_fast and not has_countdown(trial) { fast_speed } else { 1 }
}

fn has_countdown(trial: Trial) -> Bool {
  trial.coins.any(coin => coin.is_loose() and coin.watch.waited() > 0)
}

// Fast takes no time off a stuck coin's wait. Any tick that carries a countdown on, or gives up on
// a coin, is played at the usual speed.
pub proof fn no_wait_is_hurried(trial: Trial, index: Size, after: Coin, is_fast: Bool) {
  require index < trial.coins.size and follows(trial.coins[index], after, trial.scene, trial.solids)

  spec before = trial.coins[index]
  claim if 0 < before.watch.waited() < after.watch.waited() { speed(trial, is_fast) == 1 }
  claim if before.fate is none and after.fate == :stuck { speed(trial, is_fast) == 1 }
}

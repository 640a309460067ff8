// How fast a trial is shown. That changes when its ticks come, and nothing that happens in them.
must only panic explicitly

import ./trial { Trial }

const fast_speed = 4

// How many times as fast as usual the next tick is played. A countdown is never hurried, so that a
// stuck coin's wait can be seen.
pub fn speed(trial: Trial, is_fast: Bool) -> Int {
  if is_fast and not has_countdown(trial) { fast_speed } else { 1 }
}

fn has_countdown(trial: Trial) -> Bool {
  trial.coins.any(coin => coin.is_loose() and coin.watch.waited() > 0)
}

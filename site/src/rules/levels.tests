import ./layout { Layout }
import ./tally
import ./trial { Trial }

fn stars_for(level: Level, rails: [Segment]) -> Int {
  layout = Layout(rails, level.ink)
  var trial = Trial(level.scene, layout.rails)
  while not trial.is_over() { trial.tick() }
  tally.stars(tally.outcomes(trial), layout.ink_used(), level.par)
}

test "each level's solution earns three stars, and blank paper earns none" {
  level = all[each(0..all.size)]
  expect stars_for(level, level.solution) == 3
  expect stars_for(level, []) == 0
}

test "every coin gets out of the slot, even with a rail along the top of the paper" {
  level = all[each(0..all.size)]
  var trial = Trial(level.scene, [line(0, 140, 900, 140)])
  slots = trial.coins.map(coin => coin.center)
  while not trial.is_over() { trial.tick() }
  for i, coin in trial.coins { expect coin.center != slots[i] }
}

test "each kind of coin in a level has just one jar, and no jar is spare" {
  level = all[each(0..all.size)]
  for kind in Kind.all {
    expect level.scene.jars.count(jar => jar.kind == kind)
      == if level.scene.purse.has(kind) { 1 } else { 0 }
  }
}

expect Set.of(all.map(level => level.id)).size == all.size

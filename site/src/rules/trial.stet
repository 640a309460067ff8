// One emptying of the pig onto a set of rails. The same rails always give the same trial.
must only panic explicitly

import random
import ./clearance { has_room }
import ./layout { is_on_paper }
import ./coin { Coin, follows }
import ./grid { Segment }
import ./physics { ticks_per_second }
import ./scene { Scene, is_at_the_slot }
import ./slot_proof { starts_with_room }
import ./vector { Vector }
import ./watch { Watch, longest_life }

pub const ticks_between_coins = ticks_per_second * 3 / 4

// The pig's shake throws a coin sideways by up to this many millimeters a second.
const scatter = 16.0

pub type Trial {
  pub readonly scene: Scene,
  pub readonly solids: List<Segment>,
  pub readonly coins: List<Coin>,
  pub readonly ticks: Int,
}
  // Its coins are just those that the pig held.
  claim @coins.size == @scene.purse.size
  claim every i, coin in @coins { coin.kind == @scene.purse[i] }
  claim every coin in @coins { coin.is_where_its_fate_says(@scene) }
  // A coin without room could never move.
  claim every coin in @coins { has_room(coin.kind.diameter, coin.center, @solids) }
  claim every coin in @coins {
    coin.fate is not none or @ticks + coin.time_left() <= @deadline()
  }

// The tick by which every coin has ended.
pub spec fn Trial.deadline(self) -> Int { @coins.size * ticks_between_coins + longest_life }

pub fn Trial.new(scene: Scene, rails: [Segment]) -> Trial {
  proved require scene.has_clear_slot()
  proved require every rail in rails { is_on_paper(rail.from) and is_on_paper(rail.to) }
  claim identical(result.scene, scene)
  claim every coin in result.coins { coin.fate is none and coin.watch.waited() == 0 }
  claim every coin in result.coins { coin.watch == Watch(coin.center) }

  // Every rail, wall, bar and side of a jar is solid, and nothing else is.
  claim every segment: Segment {
    result.solids.has(segment) == (rails.has(segment) or scene.has_fixture(segment))
  }

  var shake = random.new(1), coins = List<Coin>()
  for i, kind in scene.purse {
    invariant every coin in coins { is_at_the_slot(coin.center) }
    invariant every coin in coins { coin.time_left() <= i * ticks_between_coins + longest_life }

    delay = (i + 1) * ticks_between_coins
    velocity = Vector((shake.float() * 2.0 - 1.0) * scatter, 0.0)
    coins.push(Coin(kind, delay, scene.slot_at(delay), velocity))
  }

  solids = scene.solids() + rails
  prove every coin in coins { has_room(coin.kind.diameter, coin.center, solids) } by {
    starts_with_room(scene, solids, coin.kind, coin.center)
  }

  Trial { scene, solids, coins, ticks: 0 }
}

pub fn Trial.is_over(self) -> Bool {
  // Each tick takes some time from every coin that has any left, so every trial ends.
  claim result == every coin in @coins { coin.time_left() <= 0 }

  // None takes longer than 304 seconds, and one more for each coin.
  claim if @ticks >= (304 + @coins.size) * ticks_per_second { result }

  @coins.all(coin => coin.fate is not none)
}

pub fn Trial.tick(edit self) {
  claim identical(@scene, old @scene) and @solids == old @solids
  claim @coins.size == old @coins.size and @ticks == old @ticks + 1
  claim every i, coin in @coins { follows((old @coins)[i], coin, @scene, @solids) }

  var bodies = @coins.filter(coin => coin.is_loose()).map(coin => coin.body)
  physics.step(edit bodies, @solids)

  var next = 0
  for i, edit coin in @coins {
    invariant next == (old @coins)[..i].count(earlier => earlier.is_loose())

    if coin.is_loose() {
      coin.roll(bodies[next], @scene, @solids)
      next += 1
    } else {
      coin.rest()
    }
  }

  @ticks += 1
}

// A trial, with its coins' paths, the gaps that they reached and the order in which they landed.
must only panic explicitly

import ./coin { Coin, follows }
import ./currency { Kind }
import ./gaps { Gap }
import ./grid { Segment }
import ./journey { Journey }
import ./layout { is_on_paper }
import ./physics { ticks_per_second }
import ./scene { Fate, Scene }
import ./trial { Trial }
import ./vector { Vector }

// How long a coin takes to come to rest once it has landed.
pub const settling_ticks = ticks_per_second / 3

// A path has a point for about every so many millimeters.
const path_spacing = 3.0

pub data Landing {
  coin: Size,  // Its index among the trial's coins.
  kind: Kind,
  fate: Fate,
  place: Vector,
  tick: Int,
}

spec fn Landing.describes(self, coin: Coin) -> Bool {
  @kind == coin.kind and coin.fate == @fate and identical(@place, coin.center.place())
}

// On a tie, the coin that left the pig earlier comes first.
pub spec fn Landing.is_before(self, other: Landing) -> Bool {
  @tick < other.tick or (@tick == other.tick and @coin < other.coin)
}

pub type Recording {
  pub readonly trial: Trial,
  pub readonly paths: List<List<Vector>>,  // There's one for each of the trial's coins.
  pub readonly landings: List<Landing>,
  pub readonly gaps: List<Gap>,  // These are from left to right, however they were numbered.
  pub readonly journeys: List<Journey>,
}
  claim @paths.size == @trial.coins.size
  claim @journeys.size == @trial.coins.size
  // A coin that has ended has just one landing, which says what it is and where it ended.
  claim every i, coin in @trial.coins {
    @landings.count(landing => landing.coin == i) == if coin.fate is none { 0 } else { 1 }
  }
  claim every landing in @landings {
    landing.coin < @trial.coins.size and landing.describes(@trial.coins[landing.coin])
  }
  claim every landing in @landings { landing.tick <= min(@trial.ticks, @trial.deadline()) }
  claim every later, landing in @landings {
    every earlier in 0..later { @landings[earlier].is_before(landing) }
  }

pub fn Recording.new(scene: Scene, rails: [Segment], gaps: [Gap]) -> Recording {
  proved require scene.has_clear_slot()
  proved require every rail in rails { is_on_paper(rail.from) and is_on_paper(rail.to) }
  claim identical(result.trial, Trial(scene, rails))
  claim every journey in result.journeys { journey.reached.size == 0 }

  trial = Trial(scene, rails)
  paths = trial.coins.map(coin => List.filled(1, coin.center.place()))
  Recording { trial, paths, landings: [], gaps, journeys: List.filled(paths.size, Journey()) }
}

pub fn Recording.is_finished(self) -> Bool {
  @trial.is_over() and @landings.all(landing => landing.tick + settling_ticks <= @trial.ticks)
}

pub fn Recording.tick(edit self) {
  claim identical(@trial.scene, old @trial.scene) and @trial.solids == old @trial.solids
  claim @trial.ticks == old @trial.ticks + 1
  claim every i, coin in @trial.coins {
    follows((old @trial.coins)[i], coin, @trial.scene, @trial.solids)
  }

  // Each move of a loose coin goes into its journey, and nothing else does.
  claim identical(@gaps, old @gaps)
  claim every i, coin in @trial.coins {
    (before, journey) = ((old @trial.coins)[i], (old @journeys)[i])
    if before.is_loose() {
      @journeys[i].has_followed(
        journey,
        @gaps,
        coin.kind,
        before.center.place(),
        coin.center.place(),
      )
    } else {
      identical(@journeys[i], journey)
    }
  }

  was_loose = @trial.coins.map(coin => coin.is_loose())
  starts = @trial.coins.map(coin => coin.center)
  @trial.tick()
  for i, coin in @trial.coins {
    invariant every j, other in @trial.coins {
      is_recorded = other.fate is not none and (j < i or not was_loose[j])
      @landings.count(landing => landing.coin == j) == if is_recorded { 1 } else { 0 }
    }

    invariant every landing in @landings { landing.tick < @trial.ticks or landing.coin < i }

    if not was_loose[i] { continue }
    place = coin.center.place()
    @journeys[i].follow(@gaps, coin.kind, starts[i].place(), place)
    if @paths[i].last() is some(last) and last.distance(place) >= path_spacing {
      @paths[i].push(place)
    }

    if coin.fate is some(fate) {
      @landings.push(Landing { coin: i, kind: coin.kind, fate, place, tick: @trial.ticks })
    }
  }
}

pub fn Recording.finish(edit self) {
  claim terminates
  claim @trial.is_over()
  claim identical(@trial.scene, old @trial.scene) and @trial.solids == old @trial.solids

  while not @is_finished() {
    decreases @trial.deadline() + settling_ticks - @trial.ticks

    @tick()
  }
}

// A trial, with the paths that its coins have taken and the order in which they landed.
import ./coins { Kind }
import ./grid { Segment }
import ./layout { is_on_paper }
import ./physics { ticks_per_second }
import ./scene { Fate, Scene }
import ./trial { Trial }
import ./vector { Vector }

// How long a coin takes to come to rest once it has landed.
pub const settling_ticks = ticks_per_second / 3

// A path has a point for about every so many millimeters.
const path_spacing = 3.0

pub data Landing { kind: Kind, fate: Fate, place: Vector, tick: Int }

pub type Recording {
  pub readonly trial: Trial,
  pub readonly paths: List<List<Vector>>,  // There's one for each of the trial's coins.
  pub readonly landings: List<Landing>,
}

pub fn Recording.new(scene: Scene, rails: [Segment]) -> Recording {
  proved require scene.has_clear_slot()
  proved require every rail in rails { is_on_paper(rail.from) and is_on_paper(rail.to) }

  trial = Trial(scene, rails)
  paths = trial.coins.map(coin => List.filled(1, coin.center.place()))
  Recording { trial, paths, landings: [] }
}

pub fn Recording.is_finished(self) -> Bool {
  @trial.is_over() and @landings.all(landing => landing.tick + settling_ticks <= @trial.ticks)
}

pub fn Recording.tick(edit self) {
  was_loose = @trial.coins.map(coin => coin.is_loose())
  @trial.tick()
  for i, coin in @trial.coins {
    if not was_loose[i] { continue }
    place = coin.center.place()
    if @paths[i].last() is some(last) and last.distance(place) >= path_spacing {
      @paths[i].push(place)
    }

    if coin.fate is some(fate) {
      @landings.push(Landing { kind: coin.kind, fate, place, tick: @trial.ticks })
    }
  }
}

pub fn Recording.finish(edit self) {
  while not @is_finished() { @tick() }
}

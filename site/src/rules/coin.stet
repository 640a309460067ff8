// One coin's way from the pig to wherever it ends.
must only panic explicitly

import ./clearance { has_room, may_move }
import ./currency { Kind }
import ./grid { Point, Segment }
import ./physics { Body }
import ./scene { Fate, Scene }
import ./vector { Vector }
import ./watch { Watch, longest_life }

pub type Coin {
  pub readonly kind: Kind,
  pub readonly delay: Size,    // The ticks until it leaves the pig.
  pub readonly center: Point,  // Where it's drawn and judged. The body only proposes where to go.
  pub readonly body: Body,
  pub readonly watch: Watch,
  pub readonly fate: Fate?,
}
  // A coin is counted as stuck only once its whole countdown has passed.
  claim if @fate == :stuck { @watch.has_run_out() }
  claim if @fate is none { not @watch.has_run_out() }

pub fn Coin.new(kind: Kind, delay: Size, place: Vector, velocity: Vector) -> Coin {
  center = Point.nearest(place)
  Coin { kind, delay, center, body: Body(kind, place, velocity), watch: Watch(center), fate: none }
}

pub fn Coin.is_loose(self) -> Bool { @delay == 0 and @fate is none }

// The most ticks that can pass before it has a fate.
pub spec fn Coin.time_left(self) -> Int {
  if @fate is none { @delay + longest_life - @watch.age } else { 0 }
}

// A stuck coin may be anywhere, since it's the watch that judges that.
pub spec fn Coin.is_where_its_fate_says(self, scene: Scene) -> Bool {
  @fate == :stuck or scene.bears_out(@fate, @kind, @center)
}

// All that one tick may do to a coin. It makes only an allowed move, skips none of its countdown,
// and either gets nearer to its end or keeps the fate that it has. Only a loose coin moves, is
// watched or takes a fate, and that's the fate of the place that it has reached.
pub spec fn follows(before: Coin, after: Coin, scene: Scene, solids: [Segment]) -> Bool {
  after.kind == before.kind
    and after.delay == max(before.delay - 1, 0)
    and (after.center == before.center
      or may_move(before.kind.diameter, before.center, after.center, solids))
    and after.watch.waited() <= before.watch.waited() + 1
    and if before.fate is none {
      after.time_left() < before.time_left()
    } else {
      after.fate == before.fate
    }
    and if before.is_loose() {
      after.is_where_its_fate_says(scene) and after.watch.has_seen(before.watch, after.center)
    } else {
      after.center == before.center and after.fate == before.fate and after.watch == before.watch
    }
}

// A tick for a coin that's in the pig, or has landed.
pub fn Coin.rest(edit self) {
  if @delay > 0 { @delay -= 1 }
}

// A tick for a loose coin.
pub fn Coin.roll(edit self, proposed: Body, scene: Scene, solids: [Segment]) {
  require @is_loose()
  claim follows(old self, self, scene, solids)

  // Nothing but the check holds a coin back.
  spec wanted = Point.nearest(proposed.place)
  claim if may_move(@kind.diameter, old @center, wanted, solids) { @center == wanted }

  target = Point.nearest(proposed.place)
  if may_move(@kind.diameter, @center, target, solids) {
    @center = target
    @body = proposed
  } else {
    @body = Body { ..@body, velocity: Vector {}, spin: 0.0, knock: 0.0 }
  }

  @watch.tick(@center)
  @fate = if @watch.has_run_out() { :stuck } else { scene.landing(@kind, @center) }
}

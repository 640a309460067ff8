import ./currency { Kind }
import ./gaps
import ./grid { line }
import ./levels
import ./scene { Fate, Jar }

fn two_jars(purse: [Kind]) -> Scene {
  Scene {
    purse,
    pig_x: 200.0,
    jars: [
      Jar { kind: :dime, left: 140.0, right: 260.0 },
      Jar { kind: :quarter, left: 260.0, right: 420.0 },
    ],
  }
}

fn fates(scene: Scene, rails: [Segment]) -> List<Fate> {
  var trial = Trial(scene, rails)
  while not trial.is_over() { trial.tick() }
  trial.coins.filter_map(coin => coin.fate)
}

test "with no rails, every coin falls into the jar under the pig" {
  expect fates(two_jars([:dime, :quarter]), []) == [:jar(:dime), :jar(:dime)]
}

test "a coin that rolls past the jars ends on the floor" {
  expect fates(two_jars([:quarter]), [line(150, 200, 600, 300)]) == [:floor]
}

test "a coin on a level rail gets stuck" {
  expect fates(two_jars([:dime]), [line(50, 200, 400, 200)]) == [:stuck]
}

fn funnel(gap: F64) -> List<Segment> {
  half = gap / 2.0 + 2.0
  [line(120, 200, 200.0 - half, 450), line(280, 200, 200.0 + half, 450)]
}

test "a funnel passes a coin only if it's wider, even with dollars pounding on top" {
  kind = Kind.all[each(0..5)]
  scene = two_jars([kind, :dollar, :dollar, :dollar])
  expect fates(scene, funnel(F64(kind.diameter) - 0.25))[0] == :stuck
  expect fates(scene, funnel(F64(kind.diameter) + 1.0))[0] != :stuck
}

test "a coin gets through a funnel just when its tag says that it fits, despite the rounding" {
  kind = Kind.all[each(0..5)]
  rails = funnel(F64(kind.diameter) + F64(each(-8..9)) / 8.0)
  [gap] = gaps.find(rails, []) else panic("one gap")
  expect gap.fits(kind) == (fates(two_jars([kind]), rails) != [:stuck])
}

test "a coin falls between two jars only if they stand further apart than it's wide" {
  kind = Kind.all[each(0..5)]
  (spare, fate) = each((-0.25, Fate.stuck), (4.0, Fate.floor))
  half = (F64(kind.diameter) + spare) / 2.0 + 2.0
  jars = [
    Jar { kind: :dime, left: 20.0, right: 200.0 - half },
    Jar { kind: :quarter, left: 200.0 + half, right: 380.0 },
  ]
  scene = Scene { purse: [kind], pig_x: 200.0, jars }
  expect fates(scene, funnel(F64(kind.diameter) + 1.0)) == [fate]
}

// The dime is flying to the right, and drops below the rim at x = 426.
test "a coin that hits the outside of a jar doesn't get in" {
  scene = Scene { purse: [:dime], pig_x: 200, jars: [Jar { kind: :dime, left: 445, right: 600 }] }
  expect fates(scene, [line(180, 200, 290, 260)]) == [:floor]
}

type Across = Int where 0 <= it <= 45
type Down = Int where 7 <= it <= 24

test "among any rails, no coin leaves the cabinet or hangs in the air" (
  ends: List<(Across, Down, Across, Down)>,
  kind: Kind,
) {
  rails = ends.map(((a, b, c, d)) => line(F64(a * 20), F64(b * 20), F64(c * 20), F64(d * 20)))
  var trial = Trial(two_jars([kind]), rails)
  while not trial.is_over() { trial.tick() }

  coin = trial.coins[0]
  place = coin.center.place()
  expect 0.0 < place.x < 900.0 and 84.0 < place.y < 606.0
  if coin.fate == :stuck {
    expect trial.solids.any(solid => solid.distance(place) < coin.body.radius + 3.0)
  }
}

type Crowd = List<Kind> where 2 <= it.size <= 6
type Spread = Int where 20 <= it <= 120

test "coins that pile up in a cup under the pig all end in view, and none in a rail" (
  purse: Crowd,
  half: Spread,
  depth: Spread,
) {
  cup = [-half, half].map(side => line(F64(200 + side), 140, 200, F64(120 + depth)))
  var trial = Trial(two_jars(purse), cup)
  while not trial.is_over() { trial.tick() }

  for coin in trial.coins {
    (place, radius) = (coin.center.place(), F64(coin.kind.diameter) / 2.0)
    expect radius < place.x < 900.0 - radius and 10.0 < place.y < 606.0
    expect cup.all(rail => rail.distance(place) >= radius + 2.0)
  }
}

// The most that two loose coins ever overlap, in millimeters. The pig may drop a coin into the top
// of a pile, so each has until a countdown could begin to get clear.
fn deepest_overlap(scene: Scene, rails: [Segment]) -> F64 {
  var trial = Trial(scene, rails), deepest = 0.0
  while not trial.is_over() {
    trial.tick()
    for i, coin in trial.coins {
      if not coin.is_loose() or coin.watch.age < 180 { continue }
      for older in trial.coins[..i] {
        if not older.is_loose() { continue }
        touching = F64(coin.kind.diameter + older.kind.diameter) / 2.0
        deepest = max(deepest, touching - coin.center.place().distance(older.center.place()))
      }
    }
  }

  deepest
}

test "quarters don't press two dimes into the same spot at the bottom of a cup" {
  cup = [line(90, 320, 150, 400), line(210, 320, 150, 400)]
  expect deepest_overlap(levels.all[1].scene, cup) < 3.0
}

// That's half of the smallest coin, so no coin's center is ever inside another coin.
test "however coins pile up, none sinks 9 mm into another" (
  purse: Crowd,
  left: Spread,
  right: Spread,
  depth: Spread,
  drop: Spread,
) {
  set_time_limit(120s)
  rim = F64(120 + drop)
  cup = [-left, right].map(side => line(F64(200 + side), rim, 200, rim + F64(depth * 2)))
  expect deepest_overlap(two_jars(purse), cup) < 9.0
}

// Two long rails that fall by so many millimeters, and take nearly all of the fifth level's ink.
fn zigzag(first_fall: F64, second_fall: F64) -> List<Segment> {
  [line(160, 200, 830, 200.0 + first_fall), line(900, 300, 200, 300.0 + second_fall)]
}

test "a coin that takes a minute to roll down two slopes of 1° still reaches its jar" {
  scene = Scene { purse: [:penny], pig_x: 200, jars: [Jar { kind: :penny, left: 100, right: 250 }] }
  expect fates(scene, zigzag(10, 10)) == [:jar(:penny)]
}

// These are in tenths of a millimeter. Coins come to rest on a rail that falls less than about 7
// mm.
type Fall = Int where 60 <= it <= 160

test "on the longest and gentlest slopes, only a coin that has stayed put is counted as stuck" (
  purse: Crowd,
  first: Fall,
  second: Fall,
) {
  set_time_limit(120s)
  var trial = Trial(two_jars(purse), zigzag(F64(first) / 10.0, F64(second) / 10.0))
  var stops = trial.coins.map(coin => coin.center.place())
  while not trial.is_over() {
    trial.tick()
    for i, coin in trial.coins {
      if coin.watch.waited() == 0 { stops[i] = coin.center.place() }
    }
  }

  for i, coin in trial.coins {
    if coin.fate == :stuck { expect coin.center.place().distance(stops[i]) <= 8.0 }
  }
}

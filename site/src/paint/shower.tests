import ../rules/levels
import ../rules/scene { Fate }

fn landed(kind: Kind, fate: Fate, x: F64) -> Landing {
  Landing { coin: 0, kind, fate, place: Vector(x, 300), tick: 0 }
}

test "a spilled coin lies on the floor near where it ended, and in view even beside a wall" {
  (kind, fate) = (Kind.all[each(0..5)], each(Fate.floor, Fate.stuck))
  radius = F64(kind.diameter) / 2.0
  landing = landed(kind, fate, each(radius + 2.0, 450.0, 898.0 - radius))
  for earlier in 0..19 {
    rest = resting_place(landing, List.filled(earlier, landing), levels.all[8].scene.jars)
    expect radius <= rest.x <= 900.0 - radius and 610.0 < rest.y < 635.0
    expect (rest.x - landing.place.x).abs() <= 30.0
  }
}

test "coins lie in the jar that they landed in, even if it gets them all" {
  scene = levels.all[each(0..levels.all.size)].scene
  for jar in scene.jars {
    landings = scene.purse.map(kind => landed(kind, :jar(jar.kind), jar.middle()))
    for order, landing in landings {
      rest = resting_place(landing, landings[..order], scene.jars)
      radius = F64(landing.kind.diameter) / 2.0
      expect jar.left + radius < rest.x < jar.right - radius and 510.0 < rest.y < 600.0
    }
  }
}

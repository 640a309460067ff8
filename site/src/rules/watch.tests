import ./levels

const here = Point { x: 1000, y: 1000 }
const there = Point { x: 1100, y: 1000 }

test "a still coin gets a short pause, and then three seconds" {
  var watch = Watch(here)
  for _ in 0..180 { watch.tick(here) }
  expect watch.waited() == 0

  for seconds in [3, 2, 1] {
    for _ in 0..240 {
      expect watch.seconds_left() == seconds and not watch.has_run_out()
      watch.tick(here)
    }
  }

  expect watch.has_run_out()
}

test "a coin that's knocked loose at the last moment is let off" {
  var watch = Watch(here)
  for _ in 0..899 { watch.tick(here) }
  watch.tick(there)
  expect watch.waited() == 0
}

test "a coin that rocks for ever is given up on too" {
  var watch = Watch(here)
  while not watch.has_run_out() {
    watch.tick(if watch.age % 2 == 0 { there } else { here })
  }

  expect watch.age == 300 * 240 + 900
}

// A coin that's any slower than 4 mm in each pause is still.
test "the slowest rolling coin has time to go the length of any level's ink and bars" {
  level = levels.all[each(0..levels.all.size)]
  length = F64(level.ink) + level.scene.bars.sum(bar => bar.length())
  expect length / 4.0 * F64(pause) <= F64(longest_roll)
}

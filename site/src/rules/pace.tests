import ./levels
import ./recording { Recording }

test "each level's solution is played four times as fast from its first tick to its last" {
  level = levels.all[each(0..levels.all.size)]
  var recording = Recording(level.scene, level.solution, [])
  while not recording.is_finished() {
    expect speed(recording.trial, true) == 4
    recording.tick()
  }
}

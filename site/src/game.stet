// Which level is being played.
import ./rules/levels

pub var level_index = 0
pub live level = levels.all[@level_index]

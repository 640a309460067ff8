// Which level is being played, and what's been saved for each.
import json { Json }
import storage
import ./drafting
import ./guides
import ./playback
import ./rules/currency { Kind }
import ./rules/grid { Segment }
import ./rules/layout { Layout }
import ./rules/levels { Level }
import ./rules/tally { Stars }

data Work { rails: List<Segment> = [], best_stars: Stars = 0 }
Work is Json

// Levels are known by their ids.
data Saved { work: Map<Text, Work> = Map(), last_opened: Text = "" }
Saved is Json

fn Saved.rails_on(self, level: Level) -> List<Segment> { @work.get(level.id)?.rails else [] }

live saved = storage.slot("piggy-bank", Saved {}, on.outside_change: hear_another_tab())

pub var level_index = levels.all.find_where(other => other.id == @saved.value.last_opened) else 0
pub live level = levels.all[@level_index]
pub live kinds = Kind.all.filter(kind => @level.scene.purse.has(kind))
pub live fixed = @level.scene.solids()

pub live drawn = restore(@saved.value.rails_on(@level), @level.ink)

// For each level, the rails that this tab's Undo belongs with, as do its stroke and trial.
var known_rails = levels.all.map(other => @saved.value.rails_on(other))

// A save may have been edited by hand. If its rails break a rule, the paper is blank.
fn restore(rails: [Segment], ink: Size) -> Layout {
  Layout(rails, ink) catch _ { Layout.blank(ink) }
}

pub fn save_rails(rails: [Segment]) {
  playback.make_way_for(rails)
  id = @level.id
  @saved.change(it => it.work.get_or_insert(id, Work {}).rails = rails)
  @known_rails[@level_index] = rails
}

pub fn best_stars(level: Level) -> Stars { @saved.value.work.get(level.id)?.best_stars else 0 }

pub fn award(stars: Stars) {
  id = @level.id
  @saved.change(it => {
    edit work = it.work.get_or_insert(id, Work {})
    work.best_stars = max(work.best_stars, stars)
  })
}

pub fn open(index: Size) {
  if index == @level_index { return }

  // The stars go to the level on show, so its trial has to be played out first.
  playback.skip_to_the_end()
  @level_index = index
  clear_the_desk()
  @saved.change(it => it.last_opened = levels.all[index].id)
}

// A tab hears of another's saves a moment late, and misses them while it's frozen.
pub fn catch_up() {
  @saved.read_again()
  hear_another_tab()
}

fn hear_another_tab() {
  for index, other in levels.all {
    rails = @saved.value.rails_on(other)
    if rails == @known_rails[index] { continue }
    @known_rails[index] = rails
    drafting.forget_history(index)
    if index == @level_index { clear_the_desk() }
  }
}

// Drops the stroke, the choice of tool and of guides, and the trial, which belong to the rails that
// were on the board.
fn clear_the_desk() {
  drafting.choose(:draw)
  guides.reset()
  playback.reset()
}

// Which level is being played, and what's been saved for each.
import json { Json }
import storage
import ./drafting
import ./playback
import ./rules/coins { Kind }
import ./rules/grid { Segment }
import ./rules/layout { Layout }
import ./rules/levels { Level }
import ./rules/tally { Stars }

data Work { rails: List<Segment> = [], best_stars: Stars = 0 }
Work is Json

// Levels are known by their ids.
data Saved { work: Map<Text, Work> = Map(), last_opened: Text = "" }
Saved is Json

live saved = storage.slot("piggy-bank", Saved {}, on.outside_change: hear_another_tab())

pub var level_index = levels.all.find_where(other => other.id == @saved.value.last_opened) else 0
pub live level = levels.all[@level_index]
pub live kinds = Kind.all.filter(kind => @level.scene.purse.has(kind))

pub live drawn = restore(@saved.value.work.get(@level.id) else Work {}, @level.ink)

// The rails that this tab's stroke, trial and Undo belong with.
var known_rails = copy @drawn.rails

// Saved rails may have been edited by hand, or drawn when the level had more ink.
fn restore(work: Work, ink: Size) -> Layout {
  Layout(work.rails, ink) catch _ { Layout.blank(ink) }
}

pub fn save_rails(rails: [Segment]) {
  playback.make_way_for(rails)
  id = @level.id
  @saved.change(it => it.work.get_or_insert(id, Work {}).rails = rails)
  @known_rails = rails
}

pub fn best_stars(level: Level) -> Stars { @saved.value.work.get(level.id)?.best_stars else 0 }

pub fn award(stars: Stars) {
  id = @level.id
  @saved.change(it => {
    edit work = it.work.get_or_insert(id, Work {})
    work.best_stars = max(work.best_stars, stars)
  })
}

pub fn open(index: Size) {
  if index == @level_index { return }
  @level_index = index
  clear_the_desk()
  @saved.change(it => it.last_opened = levels.all[index].id)
}

fn hear_another_tab() {
  if @drawn.rails != @known_rails { clear_the_desk() }
}

// Drops everything that belongs to the rails that were on the board.
fn clear_the_desk() {
  drafting.reset()
  playback.reset()
  @known_rails = @drawn.rails
}

// The tool in the player's hand, the gesture that they're making, and Undo.
import extra/undo { History }
import widgets/toasts
import ./game
import ./guides
import ./playback
import ./rules/gesture { Gesture, Tool }
import ./rules/grid { Segment }
import ./rules/layout { Layout, Refusal, max_rails }
import ./rules/levels
import ./rules/vector { Vector }

pub type Direction = back | forward

pub var tool = Tool.draw
pub var stroke: Gesture? = none

// There's one for each level.
var histories = List.filled(levels.all.size, History<Layout>.new())
pub live can_undo = @histories[game.level_index].can_undo()
pub live can_redo = @histories[game.level_index].can_redo()

// The rails as they'd be if the stroke ended now.
pub live shown = preview(game.drawn, @stroke, guides.lines)

// A stroke finishes a running trial as soon as it shows other rails, and not before.
task follow_the_stroke {
  run while @stroke is not none
  restart on @shown

  playback.make_way_for(@shown.rails)
}

fn preview(drawn: Layout, unfinished: Gesture?, magnets: [Segment]) -> Layout {
  (unfinished else return drawn).apply(drawn, magnets) catch _ { drawn }
}

pub fn choose(chosen: Tool) {
  cancel()
  @tool = chosen
}

pub fn press(place: Vector, range: F64) {
  @stroke = Gesture.begin(@tool, game.drawn.rails, game.fixed, place, range)
}

pub fn move_to(place: Vector) {
  if edit @stroke is some(stroke) { stroke.pointer = place }
}

pub fn release() {
  finished = @stroke else return
  commit(finished.apply(game.drawn, guides.lines)) catch refusal {
    cancel()

    // A click that draws nothing isn't worth a message.
    if refusal != :too_short { explain(refusal) }
  }
}

pub fn cancel() { @stroke = none }

pub fn clear() { commit(Layout.blank(game.level.ink)) }

// Saves these rails, as one step for Undo.
pub fn commit(next: Layout) {
  cancel()
  if next == game.drawn { return }
  @histories[game.level_index].record(game.drawn)
  game.save_rails(next.rails)
}

pub fn explain(refusal: Refusal) {
  toasts.show(match refusal {
    :out_of_ink => "You're out of ink. Shorten or erase a rail to get some back."
    :off_the_paper => "Rails have to stay on the paper."
    :too_short => "That rail can't get any shorter."
    :too_many => "There's only room for {max_rails} rails."
  })
}

// Undo is a step back, and Redo a step forward.
pub fn step(direction: Direction) {
  game.catch_up()
  var restored = copy game.drawn
  cancel()
  has_stepped = match direction {
    :back => @histories[game.level_index].undo(edit restored)
    :forward => @histories[game.level_index].redo(edit restored)
  }

  if has_stepped { game.save_rails(restored.rails) }
}

pub fn forget_history(level_index: Size) { @histories[level_index].clear() }

// The tool in the player's hand, the gesture that they're making, and Undo.
import extra/undo { History }
import widgets/toasts
import ./game
import ./playback
import ./rules/gaps { Gap }
import ./rules/gesture { Gesture, Tool }
import ./rules/grid { Segment }
import ./rules/layout { Layout, Refusal, max_rails }
import ./rules/vector { Vector }

pub var tool = Tool.draw
pub var stroke: Gesture? = none
pub var history = History<Layout>.new()

// The solution is offered unasked only to someone who has yet to pass the first level.
var wants_guides: Bool? = none

pub live has_guides =
  @wants_guides else (game.level_index == 0 and game.best_stars(game.level) == 0)

pub live guides: List<Segment> = if @has_guides { game.level.solution } else { [] }

// The rails as they'd be if the stroke ended now.
pub live shown = preview(game.drawn, @stroke, @guides)
pub live openings = gaps.find(@shown.rails, game.level.scene.solids())

fn preview(drawn: Layout, unfinished: Gesture?, magnets: [Segment]) -> Layout {
  (unfinished else return drawn).apply(drawn, magnets) catch _ { drawn }
}

pub fn choose(chosen: Tool) {
  cancel()
  @tool = chosen
}

pub fn press(place: Vector, reach: F64) {
  playback.skip_to_the_end()
  @stroke = Gesture.begin(@tool, game.drawn.rails, place, reach)
}

pub fn move_to(place: Vector) {
  if edit @stroke is some(stroke) { stroke.pointer = place }
}

pub fn release() {
  finished = @stroke else return
  commit(finished.apply(game.drawn, @guides)) catch refusal {
    cancel()

    // A click that draws nothing isn't worth a message.
    if refusal != :too_short { explain(refusal) }
  }
}

pub fn cancel() { @stroke = none }

pub fn widen(gap: Gap, mm: Int) {
  // During a stroke, the listed gaps are those of rails that haven't been drawn yet.
  if @stroke is not none { return }
  commit(gap.widened(game.drawn, mm)) catch refusal { explain(refusal) }
}

pub fn clear() { commit(Layout.blank(game.level.ink)) }

fn commit(next: Layout) {
  cancel()
  if next == game.drawn { return }
  @history.record(game.drawn)
  game.save_rails(next.rails)
}

fn explain(refusal: Refusal) {
  toasts.show(match refusal {
    :out_of_ink => "You're out of ink. Shorten or erase a rail to get some back."
    :off_the_paper => "Rails have to stay on the paper."
    :too_short => "That rail can't get any shorter."
    :too_many => "There's only room for {max_rails} rails."
  })
}

pub fn step_back() {
  var restored = copy game.drawn
  cancel()
  if @history.undo(edit restored) { game.save_rails(restored.rails) }
}

pub fn step_forward() {
  var restored = copy game.drawn
  cancel()
  if @history.redo(edit restored) { game.save_rails(restored.rails) }
}

pub fn toggle_guides() { @wants_guides = not @has_guides }

pub fn reset() {
  @wants_guides = none
  choose(:draw)
  @history.clear()
}

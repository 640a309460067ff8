// The tool in the player's hand, the gesture that they're making, and Undo.
import extra/undo { History }
import widgets/toasts
import ./game
import ./playback
import ./rules/gaps { Gap }
import ./rules/gesture { Gesture, Tool }
import ./rules/grid { Segment }
import ./rules/layout { Layout, Refusal, max_rails }
import ./rules/levels
import ./rules/tuning { Held, LosesItsTag }
import ./rules/vector { Vector }

pub var tool = Tool.draw
pub var stroke: Gesture? = none

// There's one for each level.
var histories = List.filled(levels.all.size, History<Layout>.new())
pub live can_undo = @histories[game.level_index].can_undo()
pub live can_redo = @histories[game.level_index].can_redo()

var held: Held? = none

// The solution is offered unasked only to someone who has yet to pass the first level.
var wants_guides: Bool? = none

pub live has_guides =
  @wants_guides else (game.level_index == 0 and game.best_stars(game.level) == 0)

pub live guides: List<Segment> = if @has_guides { game.level.solution } else { [] }

// The rails as they'd be if the stroke ended now.
pub live shown = preview(game.drawn, @stroke, @guides)

// When a trial's rails return, so do the numbers that its gaps had.
live trial_gaps: List<Gap> = if playback.is_outdated { [] } else { playback.numbered_gaps }

pub live tuners = tuning.arrange(@shown, game.fixed, @trial_gaps, @held)
pub live openings = @tuners.filter_map(gap => gap)

// A gap is numbered by its position among the gaps, which leaves out any blanks before its tuner.
pub fn position_at(place: Size) -> Int { @tuners[..place].count(gap => gap is not none) }

// A stroke finishes a running trial as soon as it shows other rails, and not before.
task follow_the_stroke {
  run while @stroke is not none
  restart on @shown

  playback.make_way_for(@shown.rails)
}

fn preview(drawn: Layout, unfinished: Gesture?, magnets: [Segment]) -> Layout {
  (unfinished else return drawn).apply(drawn, magnets) catch _ { drawn }
}

pub fn choose(chosen: Tool) {
  cancel()
  @tool = chosen
}

pub fn press(place: Vector, reach: F64) {
  @stroke = Gesture.begin(@tool, game.drawn.rails, game.fixed, place, reach)
}

pub fn move_to(place: Vector) {
  if edit @stroke is some(stroke) { stroke.pointer = place }
}

pub fn release() {
  finished = @stroke else return
  commit(finished.apply(game.drawn, @guides)) catch refusal {
    cancel()

    // A click that draws nothing isn't worth a message.
    if refusal != :too_short { explain(refusal) }
  }
}

pub fn cancel() { @stroke = none }

// Widens the gap by this many millimeters, or narrows it if that's negative.
pub fn tune(place: Size, mm: Int) {
  // During a stroke, the listed gaps are those of rails that haven't been drawn yet.
  if @stroke is not none { return }
  gap = @tuners[place] else panic("a blank has no buttons")
  tuned = tuning.press(gap, mm, game.drawn, game.fixed) catch failure {
    return match failure {
      Refusal(refusal) => explain(refusal)
      LosesItsTag(_) => toasts.show("That would take away this gap's tag. Use Move to go further.")
    }
  }

  commit(tuned.layout)
  @held = Held { tuned, place }
}

pub fn clear() { commit(Layout.blank(game.level.ink)) }

fn commit(next: Layout) {
  cancel()
  if next == game.drawn { return }
  @histories[game.level_index].record(game.drawn)
  game.save_rails(next.rails)
}

fn explain(refusal: Refusal) {
  toasts.show(match refusal {
    :out_of_ink => "You're out of ink. Shorten or erase a rail to get some back."
    :off_the_paper => "Rails have to stay on the paper."
    :too_short => "That rail can't get any shorter."
    :too_many => "There's only room for {max_rails} rails."
  })
}

pub fn step_back() {
  game.catch_up()
  var restored = copy game.drawn
  cancel()
  if @histories[game.level_index].undo(edit restored) { game.save_rails(restored.rails) }
}

pub fn step_forward() {
  game.catch_up()
  var restored = copy game.drawn
  cancel()
  if @histories[game.level_index].redo(edit restored) { game.save_rails(restored.rails) }
}

pub fn forget_history(level_index: Size) { @histories[level_index].clear() }

pub fn toggle_guides() { @wants_guides = not @has_guides }

pub fn reset() {
  @wants_guides = none
  choose(:draw)
}

// The dashed lines of a level's solution, which the player can trace, and their button.
import icons { Icon }
import ./game
import ./rules/grid { Segment }

// The solution is offered unasked only to someone who has yet to pass the first level.
var are_wanted: Bool? = none

live are_shown = @are_wanted else (game.level_index == 0 and game.best_stars(game.level) == 0)

pub live lines: List<Segment> = if @are_shown { game.level.solution } else { [] }

fn toggle() { @are_wanted = not @are_shown }

pub fn reset() { @are_wanted = none }

pub view GuideButton() {
  <button class="ghost" on.click={toggle()}>
    <Icon name={icons.lightbulb}/>
    if @are_shown { "Hide the solution" } else { "Show a solution to trace" }
  </button>
}

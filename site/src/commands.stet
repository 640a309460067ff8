// The keyboard's shortcuts, and the help that lists them.
import widgets/dialog
import widgets/shortcuts { Command }
import ./drafting
import ./fast_play
import ./playback
import ./rules/counts { Passage }
import ./rules/gaps
import ./rules/gesture { Tool }

type Action = choose(Tool) | shake | fast | undo | redo | help

const commands: List<Command<Action>> = [
  Command { id: :choose(:draw), label: "Draw", keys: "d" },
  Command { id: :choose(:move), label: "Move", keys: "m" },
  Command { id: :choose(:cut), label: "Cut", keys: "c" },
  Command { id: :choose(:erase), label: "Erase", keys: "e" },
  Command { id: :shake, label: "Shake, or skip to the end", keys: "s" },
  Command { id: :fast, label: "Fast play, on or off", keys: "f" },
  Command { id: :undo, label: "Undo", keys: "mod+z" },
  Command { id: :redo, label: "Redo", keys: "mod+shift+z" },
  Command { id: :help, label: "Help", keys: "?" },
]

var listener = shortcuts.Listener()
var shows_help = false

pub fn hear(key: KeyEvent) {
  if key.key == "Escape" { drafting.cancel() }
  match @listener.press(key, commands) else return {
    :choose(tool) => drafting.choose(tool)
    :shake => if not key.repeat { playback.shake_or_skip() }
    :fast => if not key.repeat { fast_play.toggle() }
    :undo => drafting.step(:back)
    :redo => drafting.step(:forward)
    :help => open_help()
  }
}

pub fn open_help() { @shows_help = true }

table meaning(passage: Passage) -> Str {
  :jammed       => "it was that close when it was counted as stuck."
  :went_through => "its center crossed the line, in either direction."
  :skipped      => "the tag says that it fits, but it didn't go through."
  :too_big      => "the tag doesn't say that it fits."
}

pub view Help() {
  if @shows_help {
    <dialog.Dialog class="stack" aria-label="How to play" on.close={@shows_help = false}>
      <h2 tabindex="-1" autofocus>"How to play"</h2>
      <p>
        "Draw rails that carry each coin to the jar with its name on it, and then shake the pig."
      </p>
      <ul>
        <li>"A coin drops only through a gap that's wider than it is. Allow about 4 mm extra."</li>
        <li>"Fast coins skip gaps, and slow ones jam in them. Start with a slope of about 8°."</li>
        <li>
          "A coin that stops gets a three-second countdown, and is then swept onto the floor. "
          "Fast play slows down for that."
        </li>
        <li>"The same rails always give the same result, so you can mend one thing at a time."</li>
      </ul>
      <p>
        "After a trial, each gap counts the coins that came within {gaps.reach} mm of the line across it. "
        "A coin is counted once, under the first of these that applies."
      </p>
      <ul>
        for passage in Passage.all {
          <li><strong>"{passage.label}: "</strong>{meaning(passage)}</li>
        }
      </ul>
      <shortcuts.Sheet commands={commands}/>
      <p class="muted">
        "To draw by keyboard, tab to the board. The arrow keys move the pen, finely with Shift. "
        "Enter starts and ends a stroke, and Escape calls it off."
      </p>
      <button class="primary" on.click={@shows_help = false}>"Back to the pig"</button>
    </dialog.Dialog>
  }
}

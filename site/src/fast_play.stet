// The choice to watch trials faster, and its button.
import icons { Icon }
import storage
import ./drafting

live choice = storage.slot("fast", false)
pub live is_on = @choice.value

pub fn toggle() { @choice.set(not @is_on) }

// During a stroke it leaves the focus on the board, or the keyboard's stroke would be called off.
pub view FastButton() {
  <button
    aria-pressed={@is_on}
    on.mousedown={if drafting.stroke is not none { event.prevent_default() }}
    on.click={toggle()}
  >
    <Icon name={if @is_on { icons.square_check } else { icons.square }}/>"Fast"
  </button>
}

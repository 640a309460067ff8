// The choice to watch trials faster, and its button.
import icons { Icon }
import storage

live choice = storage.slot("fast", false)
pub live is_on = @choice.value

pub fn toggle() { @choice.set(not @is_on) }

pub view FastButton() {
  <button aria-pressed={@is_on} on.click={toggle()}>
    <Icon name={if @is_on { icons.square_check } else { icons.square }}/>"Fast"
  </button>
}

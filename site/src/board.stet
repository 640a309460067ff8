// The canvas.
import browser
import ./drafting
import ./hands
import ./picture { Painter }
import ./rules/scene

// The canvas has as many pixels as the screen gives it, so that its lines are sharp.
var pixels_per_mm = 1.0

fn watch_size(canvas: HTMLCanvasElement) {
  ResizeObserver(_ => {
    @pixels_per_mm = F64(canvas.client_width) * window.device_pixel_ratio / scene.width
  }).observe(canvas)
}

fn pixels(mm: F64) -> Int { (mm * @pixels_per_mm).round().to_int_clamped(1, 8000) }

// A mouse or a finger gives the board the focus too, but the browser doesn't make that visible.
fn has_keyboard_focus() -> Bool { document.element("canvas#board").matches(":focus-visible") }

pub view Board() {
  <canvas
    id="board"
    width={pixels(scene.width)}
    height={pixels(scene.height)}
    class="with-{drafting.tool.name}"
    role="application"
    tabindex="0"
    aria-label="Board. The arrow keys move the pen, and Enter starts or ends a stroke."
    on.pointerdown={hands.pointer_down(event)}
    on.pointermove={hands.pointer_move(event)}
    on.pointerup={hands.pointer_up(event)}
    on.pointercancel={hands.pointer_cancel(event)}
    on.keydown={hands.key_down(event)}
    on.focus={if has_keyboard_focus() { hands.show_pen() }}
    on.blur={hands.leave()}
    on.mount={watch_size(element)}
  ></canvas>
  <Painter pixels_per_mm={@pixels_per_mm}/>
}

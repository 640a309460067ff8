// The canvas, and the pointer on it.
import browser
import ./drafting
import ./picture { Painter }
import ./rules/scene
import ./rules/vector { Vector }

// The canvas has as many pixels as the screen gives it, so that its lines are sharp.
var pixels_per_mm = 1.0

// The pointer that began the stroke. A second finger can't move it or end it.
var stroke_owner: Int? = none

fn watch_size(canvas: HTMLCanvasElement) {
  ResizeObserver(_ => {
    @pixels_per_mm = F64(canvas.client_width) * window.device_pixel_ratio / scene.width
  }).observe(canvas)
}

fn pixels(mm: F64) -> Int { (mm * @pixels_per_mm).round().to_int_clamped(1, 8000) }

fn place_of(event: PointerEvent) -> Vector {
  Vector(event.x, event.y) * (scene.width / event.width)
}

// How near, in millimeters, a pointer has to be to pick up a rail.
fn reach_of(event: PointerEvent) -> F64 {
  if event.touch { 24.0 } else { 11.0 }
}

fn is_bystander(event: PointerEvent) -> Bool {
  drafting.stroke is not none and @stroke_owner != event.id
}

fn press(event: PointerEvent) {
  if event.button != 0 or is_bystander(event) { return }
  @stroke_owner = event.id
  drafting.press(place_of(event), reach_of(event))
}

pub view Board() {
  <canvas
    id="board"
    width={pixels(scene.width)}
    height={pixels(scene.height)}
    role="img"
    aria-label="Board"
    on.pointerdown={press(event)}
    on.pointermove={if not is_bystander(event) { drafting.move_to(place_of(event)) }}
    on.pointerup={if not is_bystander(event) { drafting.release() }}
    on.pointercancel={if not is_bystander(event) { drafting.cancel() }}
    on.mount={watch_size(element)}
  ></canvas>
  <Painter pixels_per_mm={@pixels_per_mm}/>
}

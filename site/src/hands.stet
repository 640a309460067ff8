// Turns what a mouse, a finger or the keyboard does on the board into strokes.
import ./drafting
import ./rules/layout { onto_paper }
import ./rules/scene
import ./rules/vector { Vector }

// These say how near, in millimeters, a press has to be to pick up a rail. A finger is less exact
// than a mouse or the keyboard.
const pick_range = 14.0
const finger_pick_range = 36.0

const pen_start = Vector(450, 300)

// The pointer that began the stroke, or none if the keyboard did. Nothing else can move or end it.
var owner: Int? = none

// Where the keyboard's pen is, while it shows.
pub var pen: Vector? = none

fn place_of(event: PointerEvent) -> Vector {
  Vector(event.x, event.y) * (scene.width / event.width)
}

pub fn pointer_down(event: PointerEvent) {
  is_second_finger = drafting.stroke is not none and @owner is some(id) and id != event.id
  if event.button != 0 or is_second_finger { return }
  @owner = event.id
  @pen = none
  drafting.press(place_of(event), if event.touch { finger_pick_range } else { pick_range })
}

pub fn pointer_move(event: PointerEvent) {
  if @owner == event.id { drafting.move_to(place_of(event)) }
}

pub fn pointer_up(event: PointerEvent) {
  if @owner == event.id { drafting.release() }
}

pub fn pointer_cancel(event: PointerEvent) {
  if @owner == event.id { drafting.cancel() }
}

table heading(key: Str) -> Vector? {
  "ArrowLeft"  => Vector(-1, 0)
  "ArrowRight" => Vector(1, 0)
  "ArrowUp"    => Vector(0, -1)
  "ArrowDown"  => Vector(0, 1)
  else         => none
}

pub fn key_down(event: KeyEvent) {
  if drafting.stroke is not none and @owner is not none { return }
  var place = @pen else pen_start
  if heading(event.key) is some(direction) {
    place = onto_paper(place + direction * if event.shift { 1.0 } else { 10.0 })
    drafting.move_to(place)
  } else if event.key == "Enter" and not event.repeat {
    // If the pen is hidden, Enter only shows it.
    if @pen is some(tip) { start_or_end_stroke(tip) }
  } else {
    return
  }

  @pen = place
  event.prevent_default()
}

fn start_or_end_stroke(place: Vector) {
  @owner = none
  if drafting.stroke is none { drafting.press(place, pick_range) } else { drafting.release() }
}

pub fn show_pen() { @pen = pen_start }

pub fn leave() {
  if @owner is none { drafting.cancel() }
  @pen = none
}

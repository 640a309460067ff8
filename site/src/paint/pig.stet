// The china pig, which hangs from the brass rod by a ribbon.
import browser
import math { tau }
import ../rules/vector { Vector }
import ./brush { Brush, box, brass, disc, ink, join, oval, placed, ribbon, ring }

const pink = "#efa3ac"
const deep_pink = "#cf7483"
const delft = "#4a72b8"

// `shake` is how far it's swung, from -1 to 1.
pub fn paint_pig(brush: Brush, slot: Vector, shake: F64, is_delighted: Bool) {
  center = slot + Vector(shake * 2.0, -15.0)
  join(brush, [Vector(slot.x, 12), center], 6, ribbon)
  ring(brush, Vector(slot.x, 8), 6, 2.5, brass)
  placed(brush, center, shake * 0.1, () => {
    paint_limbs(brush)
    paint_body(brush)
    paint_flower(brush, Vector(-36, -4), 8)
    paint_flower(brush, Vector(-20, 22), 5)
    paint_flower(brush, Vector(-19, -27), 4)
    paint_face(brush)
    if is_delighted { paint_delight(brush) } else { paint_open_eye(brush) }
    paint_sash(brush)
  })
}

fn shape(brush: Brush, path: Str, color: Str) {
  brush.fill_style = color
  brush.fill(Path2D(path))
}

fn curve(brush: Brush, path: Str, width: F64, color: Str) {
  brush.stroke_style = color
  brush.line_width = width
  brush.stroke(Path2D(path))
}

fn paint_limbs(brush: Brush) {
  curve(brush, "M-62 -6 c-14 4 -22 -8 -14 -14 c8 -4 10 12 -10 14", 3.5, pink)
  shape(brush, "M40 -32 q2 -18 14 -20 q6 14 0 28z", deep_pink)
  for x in [-46.0, 24.0] {
    box(brush, x, 24, 21, 34, pink, corner: 7)
    box(brush, x, 52, 21, 7, brass, corner: 3)
  }
}

fn paint_body(brush: Brush) {
  glaze = brush.create_radial_gradient(-10, -22, 4, 0, 0, 72)
  glaze.add_color_stop(0, "#fffaf8")
  glaze.add_color_stop(0.6, "#fbdcdb")
  glaze.add_color_stop(1, pink)
  brush.fill_style = glaze
  brush.begin_path()
  brush.ellipse(0, 0, 65, 48, 0, 0, tau)
  brush.fill()
  curve(brush, "M-52 -19 q7 -13 21 -18", 3.5, "rgb(255 255 255 / 0.9)")
}

fn paint_flower(brush: Brush, center: Vector, size: F64) {
  for petal in 0..5 {
    turn = tau * F64(petal) / 5.0 + size
    oval(
      brush,
      center + Vector(turn.cos(), turn.sin()) * size,
      size * 0.68,
      size * 0.46,
      delft,
      turn: turn,
    )
  }

  disc(brush, center, size * 0.36, brass)
}

fn paint_face(brush: Brush) {
  shape(brush, "M18 -34 q0 -20 12 -24 q13 10 11 29 q-12 3 -23 -5z", pink)
  shape(brush, "M24 -35 q0 -12 6 -16 q7 7 6 18z", deep_pink)
  box(brush, 55, -10, 22, 29, pink, corner: 9)
  oval(brush, Vector(74, 4.5), 8, 14.5, "#f8c3c6")
  oval(brush, Vector(71.5, 4.5), 1.6, 3.6, deep_pink)
  oval(brush, Vector(77, 4.5), 1.6, 3.6, deep_pink)
  oval(brush, Vector(32, 8), 10, 7, "rgb(235 120 140 / 0.35)")
  curve(brush, "M40 21 q6 7 14 4", 1.8, deep_pink)
}

fn paint_open_eye(brush: Brush) {
  oval(brush, Vector(42, -12), 4, 5, ink)
  disc(brush, Vector(43.2, -14), 1.5, "white")
}

fn paint_delight(brush: Brush) {
  curve(brush, "M36 -10 q6 -9 12 0", 2.6, ink)
  for (place, turn) in [(Vector(84, -30), 0.2), (Vector(108, -12), 0.5), (Vector(-84, -36), -0.4)] {
    placed(
      brush,
      place,
      turn,
      () => shape(brush, "M0 9 c-18 -11 -7 -23 0 -13 c7 -10 18 2 0 13z", "#f4708d"),
    )
  }
}

fn paint_sash(brush: Brush) {
  shape(brush, "M-5 -48 q12 48 0 96 h10 q12 -48 0 -96z", ribbon)
  shape(brush, "M0 -48 l-16 -9 q-4 8 0 15z M0 -48 l16 -9 q4 8 0 15z", "#dd5c78")
  disc(brush, Vector(0, -48), 4, ribbon)
}

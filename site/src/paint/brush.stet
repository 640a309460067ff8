// Small drawing helpers. All of the painting is in the scene's millimeters.
import browser
import math { tau }
import ../rules/grid { Segment }
import ../rules/vector { Vector }

// What the board is painted with.
pub type Brush = CanvasRenderingContext2D

pub const ink = "#23305c"
pub const cream = "#fbf5e6"
pub const brass = "#c39a48"
pub const ribbon = "#c2415d"
pub const alarm = "#d1343f"

pub fn disc(brush: Brush, center: Vector, radius: F64, color: Str) {
  oval(brush, center, radius, radius, color)
}

pub fn oval(
  brush: Brush,
  center: Vector,
  radius_x: F64,
  radius_y: F64,
  color: Str,
  turn: F64 = 0.0,
) {
  brush.fill_style = color
  brush.begin_path()
  brush.ellipse(center.x, center.y, radius_x, radius_y, turn, 0, tau)
  brush.fill()
}

// A part of a ring goes clockwise from the top.
pub fn ring(brush: Brush, center: Vector, radius: F64, width: F64, color: Str, part: F64 = 1.0) {
  brush.begin_path()
  brush.arc(center.x, center.y, radius, -tau / 4.0, tau * (part - 0.25))
  outline(brush, width, color)
}

pub fn box(brush: Brush, x: F64, y: F64, width: F64, height: F64, color: Str, corner: F64 = 0.0) {
  brush.fill_style = color
  brush.begin_path()
  brush.round_rect(x, y, width, height, corner)
  brush.fill()
}

pub fn join(brush: Brush, places: [Vector], width: F64, color: Str) {
  brush.begin_path()
  for place in places { brush.line_to(place.x, place.y) }
  outline(brush, width, color)
}

pub fn rule(brush: Brush, segment: Segment, width: F64, color: Str) {
  join(brush, [segment.from.place(), segment.to.place()], width, color)
}

pub fn outline(brush: Brush, width: F64, color: Str) {
  brush.stroke_style = color
  brush.line_width = width
  brush.line_cap = :round
  brush.line_join = :round
  brush.stroke()
}

// A test can't read words back from a canvas, so they all go through this port, where it can.
pub port Lettering {
  write(brush: Brush, text: Str, center: Vector, size: F64, color: Str)
}

pub data CanvasLettering {}

pub CanvasLettering is Lettering {
  fn write(self, brush: Brush, text: Str, center: Vector, size: F64, color: Str) {
    brush.font = "700 {size}px ui-rounded, 'Trebuchet MS', 'Liberation Sans', sans-serif"
    brush.text_align = :center
    brush.text_baseline = :alphabetic
    brush.fill_style = color
    brush.fill_text(text, center.x, center.y + size * 0.35)
  }
}

pub fn write(brush: Brush, text: Str, center: Vector, size: F64, color: Str) {
  Lettering.write(brush, text, center, size, color)
}

// Paints with the origin moved to a place, and turned.
pub fn placed(brush: Brush, place: Vector, turn: F64, paint: fn()) {
  brush.save()
  brush.translate(place.x, place.y)
  brush.rotate(turn)
  paint()
  brush.restore()
}

pub fn faded(brush: Brush, opacity: F64, paint: fn()) {
  brush.save()
  brush.global_alpha = brush.global_alpha * opacity
  paint()
  brush.restore()
}

// Small drawing helpers. All of the painting is in the scene's millimeters.
import browser
import math { tau }
import ../rules/grid { Segment }
import ../rules/vector { Vector }

pub type Pen = CanvasRenderingContext2D

pub const ink = "#23305c"
pub const cream = "#fbf5e6"
pub const brass = "#c39a48"
pub const ribbon = "#c2415d"
pub const alarm = "#d1343f"

pub fn disc(pen: Pen, center: Vector, radius: F64, color: Str) {
  oval(pen, center, radius, radius, color)
}

pub fn oval(pen: Pen, center: Vector, radius_x: F64, radius_y: F64, color: Str, turn: F64 = 0.0) {
  pen.fill_style = color
  pen.begin_path()
  pen.ellipse(center.x, center.y, radius_x, radius_y, turn, 0, tau)
  pen.fill()
}

// A part of a ring goes clockwise from the top.
pub fn ring(pen: Pen, center: Vector, radius: F64, width: F64, color: Str, part: F64 = 1.0) {
  pen.begin_path()
  pen.arc(center.x, center.y, radius, -tau / 4.0, tau * (part - 0.25))
  outline(pen, width, color)
}

pub fn box(pen: Pen, x: F64, y: F64, width: F64, height: F64, color: Str, corner: F64 = 0.0) {
  pen.fill_style = color
  pen.begin_path()
  pen.round_rect(x, y, width, height, corner)
  pen.fill()
}

pub fn join(pen: Pen, places: [Vector], width: F64, color: Str) {
  pen.begin_path()
  for place in places { pen.line_to(place.x, place.y) }
  outline(pen, width, color)
}

pub fn rule(pen: Pen, segment: Segment, width: F64, color: Str) {
  join(pen, [segment.from.place(), segment.to.place()], width, color)
}

pub fn outline(pen: Pen, width: F64, color: Str) {
  pen.stroke_style = color
  pen.line_width = width
  pen.line_cap = :round
  pen.line_join = :round
  pen.stroke()
}

// A test can't read words back from a canvas, so they all go through this port, where it can.
pub port Lettering {
  write(pen: Pen, text: Str, center: Vector, size: F64, color: Str)
}

pub data CanvasLettering {}

pub CanvasLettering is Lettering {
  fn write(self, pen: Pen, text: Str, center: Vector, size: F64, color: Str) {
    pen.font = "700 {size}px ui-rounded, 'Trebuchet MS', 'Liberation Sans', sans-serif"
    pen.text_align = :center
    pen.text_baseline = :alphabetic
    pen.fill_style = color
    pen.fill_text(text, center.x, center.y + size * 0.35)
  }
}

pub fn write(pen: Pen, text: Str, center: Vector, size: F64, color: Str) {
  Lettering.write(pen, text, center, size, color)
}

// Paints with the origin moved to a place, and turned.
pub fn placed(pen: Pen, place: Vector, turn: F64, paint: fn()) {
  pen.save()
  pen.translate(place.x, place.y)
  pen.rotate(turn)
  paint()
  pen.restore()
}

pub fn faded(pen: Pen, opacity: F64, paint: fn()) {
  pen.save()
  pen.global_alpha = pen.global_alpha * opacity
  paint()
  pen.restore()
}

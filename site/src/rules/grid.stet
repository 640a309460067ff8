// Rails and coins stand on a fine grid of whole numbers, where a distance can be checked exactly.
import json { Json }
import ./vector { Vector }

pub const units_per_mm = 16
const max_coordinate = 1000 * units_per_mm

pub type Coordinate = Int where 0 <= it <= max_coordinate

pub data Point { x: Coordinate, y: Coordinate }
pub Point is Json

pub data Segment { from: Point, to: Point }
pub Segment is Json

pub fn Point.nearest(place: Vector) -> Point {
  Point { x: nearest_coordinate(place.x), y: nearest_coordinate(place.y) }
}

fn nearest_coordinate(mm: F64) -> Coordinate {
  (mm * units_per_mm).round().to_int_clamped(0, max_coordinate)
}

pub fn Point.place(self) -> Vector { Vector(F64(@x), F64(@y)) / units_per_mm }

pub fn Point.squared_distance(self, other: Point) -> Int {
  (@x - other.x) * (@x - other.x) + (@y - other.y) * (@y - other.y)
}

// Numbers the grid's points in the order that one reads: from the top, and then from the left.
pub fn Point.rank(self) -> Int { @y * (max_coordinate + 1) + @x }

// Makes a segment from its ends' coordinates in millimeters.
pub fn line(from_x: F64, from_y: F64, to_x: F64, to_y: F64) -> Segment {
  Segment.between(Vector(from_x, from_y), Vector(to_x, to_y))
}

pub fn Segment.between(from: Vector, to: Vector) -> Segment {
  Segment { from: Point.nearest(from), to: Point.nearest(to) }
}

// This is in millimeters.
pub fn Segment.length(self) -> F64 { @from.place().distance(@to.place()) }

pub fn Segment.direction(self) -> Vector { (@to.place() - @from.place()).direction() }

pub fn Segment.middle(self) -> Vector { @from.place().toward(@to.place(), 0.5) }

// This is from 0 for a level segment to 90 for an upright one.
pub fn Segment.degrees(self) -> Int {
  span = @to.place() - @from.place()
  span.y.abs().atan2(span.x.abs()).to_degrees().round().to_int_clamped(0, 90)
}

pub fn Segment.closest_to(self, place: Vector) -> Vector {
  place.onto_line(@from.place(), @to.place())
}

pub fn Segment.distance(self, place: Vector) -> F64 { @closest_to(place).distance(place) }

expect line(10, 10, 40, 50).length() == 50.0
expect line(100, 0, 0, 100).degrees() == 45 and line(0, 0, 100, 14).degrees() == 8
expect line(10, 10, 50, 10).distance(Vector(20, 17)) == 7.0
expect line(10, 10, 50, 10).distance(Vector(53, 14)) == 5.0
expect line(10, 10, 10, 10).distance(Vector(13, 14)) == 5.0

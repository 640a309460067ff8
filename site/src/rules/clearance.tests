import ./grid { line }
import ./vector { Vector }

fn at(x: F64, y: F64) -> Point { Point.nearest(Vector(x, y)) }

test "a dime has room just above a rail and just past its ends, and not in it" {
  rail = [line(100, 100, 200, 100)]
  expect has_room(18, at(150, 88.75), rail) and not has_room(18, at(150, 89), rail)
  expect has_room(18, at(88.75, 100), rail) and not has_room(18, at(89, 100), rail)
  expect has_room(18, at(211.25, 100), rail) and not has_room(18, at(211, 100), rail)
}

test "a coin can't jump from one side of a rail to the other" {
  rail = [line(100, 100, 200, 100)]
  expect may_move(18, at(150, 80), at(150, 84), rail)
  expect not may_move(18, at(150, 80), at(150, 120), rail)
}

test "the longest move gets a dime through 18.5 mm, and not through a hair under 18" {
  left = line(0, 100, 100, 100)
  expect may_move(18, at(111.25, 98), at(111.25, 102), [left, line(122.5, 100, 200, 100)])
  expect not may_move(18, at(110.94, 98), at(110.94, 102), [left, line(121.88, 100, 200, 100)])
}

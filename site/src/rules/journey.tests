fn level_gap(left: F64, right: F64, y: F64) -> Gap {
  Gap { rail: 0, near_side: Vector(left, y), far_side: Vector(right, y) }
}

// A dime goes from corner to corner, in moves of at most 3 mm.
fn dime_along(corners: [(F64, F64)], gaps: [Gap]) -> List<(Int, Bool)> {
  places = corners.map(((x, y)) => Vector(x, y))
  var journey = Journey(), from = places[0]
  for leg in 1..places.size {
    for part in 1..=64 {
      to = places[leg - 1].toward(places[leg], F64(part) / 64.0)
      journey.follow(gaps, :dime, from, to)
      from = to
    }
  }

  journey.reached.map((index, has_crossed) => (index, has_crossed))
}

const one_gap: List<Gap> = [level_gap(100, 140, 200)]

test "a coin reaches a gap when its edge is within 5 mm of the line, or of either end" {
  expect dime_along([(120, 150), (120, 185.9)], one_gap) == []
  expect dime_along([(120, 150), (120, 186)], one_gap) == [(0, false)]
  expect dime_along([(50, 200), (85.9, 200)], one_gap) == []
  expect dime_along([(50, 200), (86, 200)], one_gap) == [(0, false)]
  expect dime_along([(200, 260), (150, 210)], one_gap) == []
  expect dime_along([(200, 260), (149.8, 209.8)], one_gap) == [(0, false)]
}

test "a coin crosses in either direction, even by way of a place on the line, or there and back" {
  expect dime_along([(120, 150), (120, 251)], one_gap) == [(0, true)]
  expect dime_along([(120, 251), (120, 150)], one_gap) == [(0, true)]
  expect dime_along([(120, 168), (120, 232)], one_gap) == [(0, true)]
  expect dime_along([(120, 150), (120, 200.1), (120, 150)], one_gap) == [(0, true)]
}

test "a coin that dips into a gap, or goes round to its other side, hasn't crossed it" {
  expect dime_along([(120, 150), (120, 199.9), (120, 150)], one_gap) == [(0, false)]
  expect dime_along([(120, 188), (152, 188), (152, 212), (120, 212)], one_gap) == [(0, false)]
}

test "gaps stay in the order first reached, and on a tie stay in the order given" {
  gaps = [level_gap(100, 140, 300), level_gap(80, 110, 200), level_gap(130, 160, 200)]
  expect dime_along([(120, 150), (120, 290), (95, 290), (95, 150)], gaps)
    == [(1, true), (2, false), (0, false)]
}

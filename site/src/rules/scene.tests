const one_jar = Scene { purse: [], pig_x: 200, jars: [Jar { kind: :dime, left: 100, right: 200 }] }

fn dime_at(x: F64, y: F64) -> Fate? { one_jar.landing(:dime, Point.nearest(Vector(x, y))) }

test "a coin is in a jar only once it's wholly below the rim" {
  expect dime_at(150, 508) is none
  expect dime_at(150, 509) == :jar(:dime)
}

test "beside a jar, a coin falls on until it touches the floor" {
  x = each(88.0, 212.0)
  expect dime_at(x, 596) is none
  expect dime_at(x, 597) == :floor
}

test "both walls and both sides of a jar are solid" {
  place = Vector(each(0.0, 100.0, 200.0, 900.0), 550)
  expect one_jar.solids().any(solid => solid.distance(place) < 0.01)
}

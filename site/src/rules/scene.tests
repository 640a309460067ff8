const one_jar = Scene { purse: [], pig_x: 200, jars: [Jar { kind: :dime, left: 100, right: 200 }] }

test "a coin is in a jar only once it's wholly below the rim" {
  expect one_jar.landing(Vector(150, 508), 9.0) is none
  expect one_jar.landing(Vector(150, 509), 9.0) == :jar(:dime)
}

test "beside a jar, a coin falls on until it touches the floor" {
  x = each(88.0, 212.0)
  expect one_jar.landing(Vector(x, 596), 9.0) is none
  expect one_jar.landing(Vector(x, 597), 9.0) == :floor
}

test "both walls and both sides of a jar are solid" {
  place = Vector(each(0.0, 100.0, 200.0, 900.0), 550)
  expect one_jar.solids().any(solid => solid.distance(place) < 0.01)
}

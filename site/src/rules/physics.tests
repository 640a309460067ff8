type Outcome = dropped | crossed | jammed

// Drops a coin on a straight slope that has one gap, 250 mm further down.
fn roll(kind: Kind, degrees: F64, gap: F64, heading: F64 = 1.0) -> Outcome {
  start = Vector(500.0, 150.0)
  down = Vector(degrees.to_radians().cos() * heading, degrees.to_radians().sin())
  far_lip = 250.0 + gap + F64(thickness)
  rails = [
    Segment.between(start - down * 40.0, start + down * 250.0),
    Segment.between(start + down * far_lip, start + down * 480.0),
  ]

  var bodies = [Body(kind, start - Vector(0.0, 70.0), Vector {})]
  for _ in 0..12 * ticks_per_second {
    step(edit bodies, rails)
    offset = bodies[0].place - start
    if offset.dot(down.turned()) * heading > 30.0 { return :dropped }
    if offset.dot(down) > far_lip + 60.0 { return :crossed }
  }

  :jammed
}

test "on a gentle slope, a gap just over a coin's width takes it and not the next size" {
  size = each(0..4)
  degrees = each(6.0, 8.0, 10.0)
  heading = each(1.0, -1.0)
  gap = F64(Kind.all[size].diameter + 4)
  expect roll(Kind.all[size], degrees, gap, heading) == :dropped
  expect roll(Kind.all[size + 1], degrees, gap, heading) == :crossed
}

test "on a steep slope, a dime skips a gap that it fits" {
  expect roll(:dime, 8.0, 24.0) == :dropped
  expect roll(:dime, 22.0, 24.0) == :crossed
}

test "a slow coin jams in a gap that's nearly as wide as it is" {
  expect roll(:quarter, 3.0, 47.0) == :jammed
}

test "a dollar knocks a dime ahead of it, and hardly slows" {
  var bodies = [
    Body(:dollar, Vector(100, 100), Vector(200, 0)),
    Body(:dime, Vector(150, 100), Vector {}),
  ]
  for _ in 0..30 { step(edit bodies, []) }
  expect 170.0 < bodies[0].velocity.x < 200.0 < bodies[1].velocity.x
}

import ./grid { line }
import ./scene { Jar }

// The dime drops into the jar, the quarter rolls off the end, and the dollar jams under the roof.
const three_coins = Scene {
  purse: [:dime, :quarter, :dollar],
  pig_x: 150,
  jars: [Jar { kind: :dime, left: 290, right: 440 }],
}

const three_ways = [line(120, 290, 350, 322), line(380, 326, 600, 357), line(500, 270, 600, 297)]

test "each coin has one landing, at the end of an unbroken path from the pig" {
  var recording = Recording(three_coins, three_ways, [])
  recording.finish()
  expect recording.landings.map(landing => (landing.kind, landing.fate))
    == [(:dime, :jar(:dime)), (:quarter, :floor), (:dollar, :stuck)]

  for landing in recording.landings {
    path = recording.paths[landing.coin]
    expect path[0] == Vector(150, 84) and path[path.size - 1].distance(landing.place) < 3.0
    for i in 1..path.size { expect path[i].distance(path[i - 1]) < 7.0 }
  }
}

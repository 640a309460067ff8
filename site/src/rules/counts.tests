import ./grid { Segment, line }
import ./levels
import ./scene { Scene }
import ./trial { Trial }
import ./vector { Vector }

fn played(scene: Scene, rails: [Segment]) -> Recording {
  var recording = Recording(scene, rails, gaps.find(rails, scene.solids()))
  recording.finish()
  recording
}

fn counted(level: Int, rails: [Segment]) -> List<Text> {
  recording = played(levels.all[level - 1].scene, rails)
  List
    .filled_by(recording.gaps.size, gap_index => Counts(recording, gap_index))
    .map(counts => "{counts.gap.width()} mm. " + counts.lines().join(". "))
}

test "dimes that fit a gap skip it, and those that don't are too big" {
  expect counted(2, [line(120, 250, 350, 312), line(375, 319, 600, 379)])
    == ["22 mm. Skipped: 5 dimes. Too big: 4 quarters"]
  expect counted(2, [line(120, 290, 350, 322), line(370, 325, 600, 357), line(30, 200, 60, 200)])
    == ["26 mm. Nothing reached it.", "16 mm. Too big: 5 dimes, 4 quarters"]
  expect counted(2, [line(120, 290, 330, 319), line(396, 328, 600, 357)])
    == ["63 mm. Went through: 5 dimes, 4 quarters"]
}

test "of four quarters that are stuck in a funnel, only the two that reach its gap jam there" {
  expect counted(1, [line(160, 320, 223, 400), line(320, 320, 257, 400)])
    == ["30 mm. Jammed: 2 quarters"]
}

test "no coin is reported as going through a funnel that's narrower, even under dollars" {
  kind = Kind.all[each(0..5)]
  width = F64(kind.diameter) + F64(each(-4..7)) / 8.0
  half = width / 2.0 + 2.0
  scene = Scene { purse: [kind, :dollar, :dollar], pig_x: 200, jars: [] }
  recording = played(scene, [line(120, 200, 200.0 - half, 450), line(280, 200, 200.0 + half, 450)])
  expect passage_of(recording, 0, 0)
    == if width >= F64(kind.diameter) + 0.5 { Passage.went_through } else { Passage.jammed }
}

// Where each coin was after every tick that it spent out of the pig.
fn every_place(scene: Scene, rails: [Segment]) -> (Trial, List<List<Vector>>) {
  var trial = Trial(scene, rails), places = List.filled(scene.purse.size, List<Vector>())
  while not trial.is_over() {
    were_loose = trial.coins.map(coin => coin.is_loose())
    trial.tick()
    for index, coin in trial.coins {
      if were_loose[index] { places[index].push(coin.center.place()) }
    }
  }

  (trial, places)
}

// A plain model of the four counts. It turns the board until the gap's line lies along the x axis.
fn model(gap: Gap, kind: Kind, is_stuck: Bool, places: [Vector]) -> Passage? {
  length = gap.near_side.distance(gap.far_side)
  along = (gap.far_side - gap.near_side) / length
  path = places
    .map(place => place - gap.near_side)
    .map(at => Vector(at.dot(along), at.dot(along.turned())))
  are_near = path.map(at => {
    at.distance(Vector(at.x.clamp(0.0, length), 0)) - F64(kind.diameter) / 2.0 <= 5.0
  })

  if not are_near.has(true) { return none }
  if is_stuck and are_near.last() == true { return :jammed }
  for i in 1..path.size {
    if path[i - 1].y * path[i].y <= 0.0 and 0.0 < path[i].x < length { return :went_through }
  }

  if gap.width() > kind.diameter { :skipped } else { :too_big }
}

type Cut = Int where 8 <= it <= 72
type Drop = Int where 0 <= it <= 40
type Pieces = List<(Cut, Drop, Drop)> where 2 <= it.size <= 4
type Purse = List<Kind> where 1 <= it.size <= 4

// A broken slope, with steps up and down, over a rail that leads back under it.
fn broken_slope(pieces: Pieces) -> List<Segment> {
  var rails = List<Segment>(), start = Vector(60, 180)
  for (cut, fall, step) in pieces {
    end = start + Vector(90, F64(fall))
    rails.push(Segment.between(start, end))
    start = end + Vector(F64(cut), F64(step / 2 - 8))
  }

  rails + [line(start.x + 40.0, start.y + 20.0, 50, start.y + 70.0)]
}

test "on any broken slope, each gap counts just what a plain model does" (
  pieces: Pieces,
  purse: Purse,
) {
  set_time_limit(120s)
  scene = Scene { ..levels.all[8].scene, purse }
  recording = played(scene, broken_slope(pieces))
  (trial, places) = every_place(scene, broken_slope(pieces))
  for gap_index, gap in recording.gaps {
    expected = List.filled_by(purse.size, i => {
      (purse[i], model(gap, purse[i], trial.coins[i].fate == :stuck, places[i]))
    })

    counts = Counts(recording, gap_index)
    for kind in Kind.all {
      for passage in Passage.all {
        expect counts.of(kind, passage) == expected.count(coin => coin == (kind, some(passage)))
      }

      if gap.near_side.distance(gap.far_side) - 4.0 < F64(kind.diameter) {
        expect counts.of(kind, :went_through) == 0
      }
    }
  }
}

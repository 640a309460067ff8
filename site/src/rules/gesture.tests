import ./grid { line }
import ./helpers { dragged, stroke }

const level_rail = line(100, 200, 300, 200)

test "a new rail stops at the paper's edge, or where the ink runs out" {
  expect dragged(:draw, [], line(100, 20, 200, 600)) == [line(100, 140, 200, 490)]
  expect dragged(:draw, [], line(0, 150, 400, 450), ink: 100) == [line(0, 150, 80, 210)]
  expect dragged(:draw, [level_rail], line(0, 300, 50, 300), ink: 200) fails Refusal.out_of_ink
  expect dragged(:draw, [], line(50, 300, 52, 300)) fails Refusal.too_short
}

test "a new rail joins an end that it comes close to" {
  expect dragged(:draw, [level_rail], line(400, 300, 304, 203))[1] == line(300, 200, 400, 300)
  expect dragged(:draw, [level_rail], line(304, 203, 400, 300))[1] == line(300, 200, 400, 300)
}

test "dragging an end stretches a rail, and dragging its middle slides it" {
  expect dragged(:move, [level_rail], line(303, 200, 353, 240)) == [line(100, 200, 350, 240)]
  expect dragged(:move, [level_rail], line(200, 200, 20, 250)) == [line(0, 250, 200, 250)]
}

test "the eraser takes only a rail in range" {
  expect dragged(:erase, [level_rail], line(200, 209, 200, 209)) == []
  expect dragged(:erase, [level_rail], line(200, 211, 200, 211)) == [level_rail]
}

type Ink = Size where 8 <= it <= 600

test "a drag that begins with ink is never refused for using too much" (
  drag: Segment,
  ink: Ink,
  to: Point,
) {
  rails = dragged(:draw, [], drag, ink) catch :too_short { return }
  _ = dragged(
    each(Tool.move, Tool.cut),
    rails,
    Segment.between(rails[0].middle(), to.place()),
    ink,
  ) catch :too_short {
    return
  }
}

test "a short rail slides by its middle too" {
  expect dragged(:move, [line(100, 200, 116, 200)], line(108, 200, 208, 300))
    == [line(200, 300, 216, 300)]
}

type PickRange = Int where 1 <= it <= 60

test "at any range, a rail's middle moves both of its ends, and an end moves alone" (
  length: Ink,
  range: PickRange,
) {
  rail = line(100, 200, F64(100 + length), 200)
  (along, heights) = each((0.0, (250.0, 200.0)), (0.5, (250.0, 250.0)), (1.0, (200.0, 250.0)))
  place = rail.from.place().toward(rail.to.place(), along) + Vector(0, F64(range) / 2.0)
  after = stroke(:move, Layout([rail], 900), place, place + Vector(0, 50), F64(range))
  moved = (after else panic("missed")).rails[0]
  wanted = line(100, heights.0, F64(100 + length), heights.1)
  expect moved == wanted or moved == Segment { from: wanted.to, to: wanted.from }
}

// Neither the order of the rails shows, nor which end of one comes first.
fn look_alike(these: [Segment], those: [Segment]) -> Bool {
  (these + those).all(rail => {
    ways = [rail, Segment { from: rail.to, to: rail.from }]
    these.count(other => ways.has(other)) == those.count(other => ways.has(other))
  })
}

type Offset = Int where -36 <= it <= 36

test "a gesture that changes nothing to the eye leaves the rails just as they were" (
  miss: (Offset, Offset),
  shift: (Offset, Offset),
) {
  rails = [level_rail, line(100, 200, 100, 300), line(300, 200, 360, 280)]
  for tool in Tool.all {
    for rail in rails {
      for target in [rail.from.place(), rail.middle(), rail.to.place()] {
        start = target + Vector(F64(miss.0), F64(miss.1))
        drag = Segment.between(start, start + Vector(F64(shift.0), F64(shift.1)))
        left = dragged(tool, rails, drag) catch _ { continue }
        expect look_alike(left, rails) == (left == rails)
      }
    }
  }
}

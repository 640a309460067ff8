import ./clearance { has_room }
import ./grid { line }
import ./levels

fn widths(rails: [Segment], fixed: [Segment] = []) -> List<Int> {
  find(rails, fixed).map(gap => gap.width())
}

test "each gap is listed once, from left to right, between the rails' surfaces" {
  expect widths([line(454, 200, 600, 200), line(100, 200, 200, 200), line(226, 200, 400, 200)])
    == [22, 50]
}

test "a gap may be over another rail, or at a wall" {
  expect widths([line(100, 200, 300, 200), line(200, 234, 500, 234)]) == [30, 30]
  expect widths([line(44, 200, 300, 200)], fixed: [line(0, 0, 0, 600)]) == [40]
}

test "there's no gap at a joint, or across open space" {
  expect widths([line(100, 200, 200, 200), line(200, 200, 300, 250), line(390, 250, 500, 250)])
    == []
}

test "a coin fits only a gap that's wider than it is" {
  [gap] = find([line(100, 200, 200, 200), line(230, 200, 400, 200)], []) else panic("one gap")
  expect gap.width() == 26 and gap.fits(:dime) and not gap.fits(:penny)
}

test "there's a gap under a bar's tip, and under a bend in the rails" {
  level = line(100, 330, 600, 330)
  expect widths([level], fixed: [line(500, 150, 500, 290)]) == [36]
  expect widths([level, line(200, 200, 300, 300), line(300, 300, 400, 200)]) == [26]
}

test "a gap isn't measured through a rail that's in the way" {
  expect widths([line(100, 200, 200, 200), line(185, 208, 240, 260), line(20, 260, 400, 260)])
    == [56, 4]
}

type Offset = Int where 0 <= it <= 150
type Tangle = List<(Offset, Offset, Offset, Offset)> where it.size <= 6

fn tangled(ends: Tangle) -> List<Segment> {
  ends
    .map(((a, b, c, d)) => line(F64(300 + a), F64(240 + b), F64(300 + c), F64(240 + d)))
    .filter(rail => rail.length() >= 8.0)
}

test "among any rails, a coin that a tag says will fit has room in that gap" (ends: Tangle) {
  rails = tangled(ends)
  for gap in find(rails, []) {
    for kind in Kind.all {
      if gap.fits(kind) {
        expect has_room(kind.diameter, Point.nearest(gap.middle()), rails)
      }
    }
  }
}

type Across = Int where 0 <= it <= 90
type Up = Int where 0 <= it <= 35

test "wherever a rail is drawn, its narrowest gap to any solid of the level is listed" (
  ends: (Across, Up, Across, Up),
) {
  (a, b, c, d) = ends
  rail = line(F64(a * 10), F64(490 - b * 10), F64(c * 10), F64(490 - d * 10))
  spots = List.filled_by(2001, i => rail.from.place().toward(rail.to.place(), F64(i) / 2000.0))
  for level in levels.all {
    solids = level.scene.solids()
    var narrowest = 900.0
    for solid in solids {
      for spot in spots { narrowest = min(narrowest, solid.distance(spot) - 4.0) }
    }

    // A width is rounded, and the spots are up to half a millimeter apart.
    if 1.0 <= narrowest <= 70.0 {
      expect widths([rail], fixed: solids).any(width => (F64(width) - narrowest).abs() < 0.51)
    }
  }
}

test "a gap keeps its line when the rails change order, and loses it when a side moves at all" {
  (left, right) = (line(100, 200, 200, 210), line(230, 213, 400, 230))
  gap = find([left, right], [])[0]
  expect find([right, left], [])[0].has_line_of(gap)
  expect not find([line(100, 200, 200, 210.0625), right], [])[0].has_line_of(gap)
  expect not find([left, line(230.0625, 213, 400, 230)], [])[0].has_line_of(gap)
}

// The cabinet and what stands in it: the pig, the jars, and any fixed bars. Lengths are in
// millimeters from its top left corner.
import ./currency { Kind }
import ./grid { Point, Segment, line, units_per_mm }
import ./layout { paper_top }
import ./physics { ticks_per_second }
import ./vector { Vector }

pub const width = 900.0
pub const height = 640.0
pub const slot_y = 84.0
pub const jar_top = 500.0
pub const floor_y = 606.0

const pig_margin = 40.0
const ticks_per_crossing = 3 * ticks_per_second

pub data Jar { kind: Kind, left: F64, right: F64 }

pub fn Jar.middle(self) -> F64 { (@left + @right) / 2.0 }

// Where a coin has ended. A jar is known by the kind that's on its label. A coin that got stuck is
// swept onto the floor.
pub type Fate = jar(Kind) | floor | stuck

pub data Scene {
  purse: List<Kind>,  // What the pig holds, in the order that it comes out.
  pig_x: F64,
  pig_travel: F64 = 0.0,  // How far to the right of there the pig wanders.
  jars: List<Jar>,
  bars: List<Segment> = [],
}

pub fn Scene.cents(self) -> Int { @purse.sum(kind => kind.cents) }

// Whether the pig keeps away from the walls, and no bar rises above the paper.
pub fn Scene.has_clear_slot(self) -> Bool {
  pig_margin <= @pig_x <= width - pig_margin
    and 0.0 <= @pig_travel <= width - pig_margin - @pig_x
    and @bars.all(bar => min(bar.from.y, bar.to.y) >= paper_top * units_per_mm)
}

// Wherever the pig wanders, its slot is within these bounds, which allow for rounding.
pub spec fn is_at_the_slot(point: Point) -> Bool {
  38 * units_per_mm <= point.x <= 862 * units_per_mm and point.y <= 85 * units_per_mm
}

pub fn Scene.slot_at(self, tick: Int) -> Vector {
  claim if @has_clear_slot() and tick >= 0 { is_at_the_slot(Point.nearest(result)) }

  phase = F64(tick % (2 * ticks_per_crossing)) / F64(ticks_per_crossing)
  out = 1.0 - (phase - 1.0).abs()
  Vector(@pig_x + @pig_travel * out * out * (3.0 - 2.0 * out), slot_y)
}

// Whether the segment is a wall, a bar or the side of a jar.
pub spec fn Scene.has_fixture(self, segment: Segment) -> Bool {
  segment == line(0, 0, 0, height)
    or segment == line(width, 0, width, height)
    or @bars.has(segment)
    or any jar in @jars { jar.has_side(segment) }
}

spec fn Jar.has_side(self, segment: Segment) -> Bool {
  segment == line(@left, jar_top, @left, floor_y)
    or segment == line(@right, jar_top, @right, floor_y)
}

// All that a coin can hit, apart from the player's rails.
pub fn Scene.solids(self) -> List<Segment> {
  claim every segment: Segment { result.has(segment) == @has_fixture(segment) }

  var solids = @bars + [line(0, 0, 0, height), line(width, 0, width, height)]
  for jar in @jars {
    solids.push(line(jar.left, jar_top, jar.left, floor_y))
    solids.push(line(jar.right, jar_top, jar.right, floor_y))
  }

  solids
}

// Whether a coin is between the jar's sides, and wholly below its rim.
spec fn Jar.holds(self, kind: Kind, center: Vector) -> Bool {
  @left < center.x < @right and center.y - F64(kind.diameter) / 2.0 >= jar_top
}

// Whether a coin at that point is where the fate says: in a jar with that label, on the floor
// outside the jars, or in neither. A place alone never makes a coin stuck.
pub spec fn Scene.bears_out(self, fate: Fate?, kind: Kind, point: Point) -> Bool {
  center = point.place()
  is_in_a_jar = any jar in @jars { jar.holds(kind, center) }
  touches_floor = center.y + F64(kind.diameter) / 2.0 >= floor_y
  match fate {
    some(:jar(label)) => any jar in @jars { jar.kind == label and jar.holds(kind, center) }
    some(:floor) => touches_floor and not is_in_a_jar
    some(:stuck) => false
    none => not touches_floor and not is_in_a_jar
  }
}

// A coin has landed once it's wholly below a jar's rim, or touches the floor.
pub fn Scene.landing(self, kind: Kind, point: Point) -> Fate? {
  claim @bears_out(result, kind, point)

  (center, radius) = (point.place(), F64(kind.diameter) / 2.0)
  if center.y - radius < jar_top { return none }
  if @jars.first_where(jar => jar.left < center.x < jar.right) is some(jar) {
    return :jar(jar.kind)
  }

  if center.y + radius >= floor_y { :floor } else { none }
}

// Proves that a coin has room where it leaves the pig, whatever has been drawn on the paper. None
// of this file runs.
import ./clearance { Distance, extra_room, has_room, is_clear, touching_distance }
import ./currency { Kind }
import ./gap_proof { square }
import ./grid { Point, Segment, line }
import ./layout { is_on_paper }
import ./scene { Scene, height, is_at_the_slot, width }

pub proof fn starts_with_room(scene: Scene, solids: [Segment], kind: Kind, center: Point) {
  require scene.has_clear_slot() and is_at_the_slot(center)
  require every solid in solids {
    scene.has_fixture(solid) or (is_on_paper(solid.from) and is_on_paper(solid.to))
  }

  claim has_room(kind.diameter, center, solids)

  spec room = touching_distance(kind.diameter) + extra_room
  spec left = line(0, 0, 0, height)
  spec right = line(width, 0, width, height)
  prove every solid in solids { is_clear(center, solid, room) } by {
    // The walls are off to the sides, and everything else is below.
    if solid != left and solid != right { clear_of_all_below(center, solid, room) }
  }
}

proof fn clear_of_all_below(center: Point, solid: Segment, distance: Distance) {
  require min(solid.from.y, solid.to.y) >= center.y + distance

  claim is_clear(center, solid, distance)

  foot_is_below(
    center.x - solid.from.x,
    center.y - solid.from.y,
    solid.to.x - solid.from.x,
    solid.to.y - solid.from.y,
    distance,
  )
}

// If the foot of the perpendicular lies between the ends, it's as far below as one of them.
proof fn foot_is_below(x: Int, y: Int, span_x: Int, span_y: Int, depth: Int) {
  require depth >= 0 and -y >= depth and span_y - y >= depth

  spec length = square(span_x) + square(span_y)
  spec along = x * span_x + y * span_y
  spec across = x * span_y - y * span_x
  claim if 0 < along < length { square(across) >= square(depth) * length }

  if 0 < along < length {
    mul_monotonic(depth, span_y - y, along)

    // The foot is `span_x * across / length` below the center.
    prove span_x * across >= depth * length
    squares_keep_order(depth * length, span_x * across)
    mul_monotonic(square(span_x), length, square(across))
    scaling_keeps_order(square(depth) * length, square(across), length)
  }
}

proof fn squares_keep_order(low: Int, high: Int) {
  require 0 <= low <= high

  claim square(low) <= square(high)
}

// What's still in the pig, and where it will fall.
import browser
import ../rules/currency { Kind }
import ../rules/layout { paper_bottom, paper_top }
import ../rules/scene { Scene, width }
import ../rules/vector { Vector }
import ./brush { Brush, cream, faded, write }
import ./mint { paint_coin }

const spacing = 16.0
const margin = 14.0

// Shows each kind at its true size, with how many are left, in the corner that's away from the pig.
pub fn paint_purse(brush: Brush, scene: Scene, kinds: [Kind], waiting: [Kind]) {
  row_width = F64(kinds.sum(kind => Int(kind.diameter))) + spacing * F64(kinds.size)
  var x = if scene.pig_x > width / 2.0 { margin } else { width - margin - row_width }
  for kind in kinds {
    middle = x + (F64(kind.diameter) + spacing) / 2.0
    left = waiting.count(other => other == kind)
    faded(brush, if left == 0 { 0.25 } else { 1.0 }, () => {
      paint_coin(brush, kind, Vector(middle, 94.0 - F64(kind.diameter) / 2.0), 0.0)
      write(brush, "×{left}", Vector(middle, 112), 17, cream)
    })

    x += F64(kind.diameter) + spacing
  }
}

pub fn paint_drop_zone(brush: Brush, scene: Scene) {
  wash = brush.create_linear_gradient(0, paper_top, 0, paper_bottom)
  wash.add_color_stop(0, "rgb(235 120 140 / 0.18)")
  wash.add_color_stop(0.8, "rgb(235 120 140 / 0)")
  brush.fill_style = wash
  brush.fill_rect(
    scene.pig_x - 14.0,
    paper_top - 4,
    scene.pig_travel + 28.0,
    paper_bottom - paper_top,
  )
}

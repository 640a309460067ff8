// The canvas.
import browser
import ./game
import ./paint/cabinet { paint_bar, paint_cabinet, paint_jar }
import ./paint/pen { Pen }
import ./paint/pig { paint_pig }
import ./rules/scene

// The canvas has as many pixels as the screen gives it, so that its lines are sharp.
var pixels_per_mm = 1.0

fn watch_size(canvas: HTMLCanvasElement) {
  ResizeObserver(_ => {
    @pixels_per_mm = F64(canvas.client_width) * window.device_pixel_ratio / scene.width
  }).observe(canvas)
}

fn pixels(mm: F64) -> Int { (mm * @pixels_per_mm).round().to_int_clamped(1, 8000) }

fn paint(pen: Pen) {
  paint_cabinet(pen)
  for bar in game.level.scene.bars { paint_bar(pen, bar) }
  for jar in game.level.scene.jars { paint_jar(pen, jar) }
  paint_pig(pen, game.level.scene.slot_at(0), 0.0)
}

pub view Board() {
  task repaint {
    restart on game.level, @pixels_per_mm

    await next_draw()
    pen = document.element("canvas#board").get_context("2d") else return
    pen.set_transform(@pixels_per_mm, 0, 0, @pixels_per_mm, 0, 0)
    paint(pen)
  }

  <canvas
    id="board"
    width={pixels(scene.width)}
    height={pixels(scene.height)}
    role="img"
    aria-label="Board"
    on.mount={watch_size(element)}
  ></canvas>
}

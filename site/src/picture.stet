// Paints the whole board from the page's state, from back to front.
import browser
import math { tau }
import ./drafting
import ./game
import ./gap_list
import ./guides
import ./hands
import ./paint/cabinet { paint_bar, paint_cabinet, paint_jar }
import ./paint/pen { Pen, faded, ribbon, write }
import ./paint/pig { paint_pig }
import ./paint/purse { paint_drop_zone, paint_purse }
import ./paint/rails {
  paint_crosshair, paint_gaps, paint_guide, paint_handles, paint_light, paint_rail, paint_slope,
}
import ./paint/shower { paint_bold_path, paint_coins, paint_countdowns, paint_crosses, paint_paths }
import ./playback
import ./rules/trial { ticks_between_coins }
import ./rules/vector { Vector }
import ./tuners

// Paints the canvas again whenever anything that it shows has changed.
pub view Painter(pixels_per_mm: F64) {
  task repaint {
    restart on pixels_per_mm,
      game.level,
      drafting.shown,
      tuners.numbered_gaps,
      gap_list.lit,
      guides.lines,
      playback.latest?.recording.trial.ticks,
      playback.spotlight,
      drafting.tool,
      hands.crosshair

    await next_draw()
    pen = document.element("canvas#board").get_context("2d") else return
    pen.set_transform(pixels_per_mm, 0, 0, pixels_per_mm, 0, 0)
    paint(pen)
  }
}

fn paint(pen: Pen) {
  paint_cabinet(pen)
  paint_drop_zone(pen, game.level.scene)
  paint_purse(pen, game.level.scene, game.kinds, playback.still_in_the_pig())
  for gap in gap_list.lit { paint_light(pen, gap) }
  paint_latest_paths(pen)
  for bar in game.level.scene.bars { paint_bar(pen, bar) }
  paint_drawing(pen)
  if playback.latest is some(latest) { paint_coins(pen, latest.recording) }
  for jar in game.level.scene.jars { paint_jar(pen, jar) }
  paint_shaken_pig(pen)
  paint_stuck_marks(pen)
  if hands.crosshair is some(place) { paint_crosshair(pen, place) }
}

// Once the rails have changed, the paths are only a faint reminder.
fn path_opacity() -> F64 {
  if playback.is_outdated { 0.25 } else { 1.0 }
}

fn paint_latest_paths(pen: Pen) {
  recording = playback.latest?.recording else return
  faded(pen, path_opacity(), () => {
    paint_paths(pen, recording, playback.spotlight)
    if playback.results?.story is some(story) {
      paint_bold_path(pen, recording, story.landing, playback.spotlight)
    }
  })
}

// These go over everything else, since a coin can get stuck behind the pig.
fn paint_stuck_marks(pen: Pen) {
  coins = (playback.latest else return).recording.trial.coins
  faded(pen, path_opacity(), () => paint_crosses(pen, coins, playback.spotlight))
  paint_countdowns(pen, coins)
}

fn paint_guides(pen: Pen) {
  for guide in guides.lines { paint_guide(pen, guide) }
  if guides.lines is [only] and drafting.shown.rails.is_empty() {
    write(pen, "Drag from dot to dot to draw a rail", only.middle() + Vector(0, 62), 22, ribbon)
  }
}

fn paint_drawing(pen: Pen) {
  if not playback.is_playing { paint_guides(pen) }
  for rail in drafting.shown.rails {
    if drafting.tool == :move { paint_handles(pen, rail) }
    if not playback.is_playing { paint_slope(pen, rail) }
    paint_rail(pen, rail)
  }

  paint_gaps(pen, tuners.numbered_gaps, game.kinds)
}

// The pig shakes hardest just before each coin, and stops once it's empty.
fn paint_shaken_pig(pen: Pen) {
  scene = game.level.scene
  tick = min(playback.latest?.recording.trial.ticks else 0, scene.purse.size * ticks_between_coins)
  phase = F64(tick % ticks_between_coins) / F64(ticks_between_coins)
  paint_pig(
    pen,
    scene.slot_at(tick),
    (phase * tau * 2.0).sin() * phase,
    (playback.results?.stars else 0) >= 2,
  )
}

// Paints the whole board from the page's state, from back to front.
import browser
import math { tau }
import ./drafting
import ./game
import ./gap_list
import ./guides
import ./hands
import ./paint/brush { Brush, faded, ribbon, write }
import ./paint/cabinet { paint_bar, paint_cabinet, paint_jar }
import ./paint/pig { paint_pig }
import ./paint/purse { paint_drop_zone, paint_purse }
import ./paint/rails {
  paint_pen, paint_gaps, paint_guide, paint_handles, paint_light, paint_rail, paint_slope,
}
import ./paint/shower { paint_bold_path, paint_coins, paint_countdowns, paint_crosses, paint_paths }
import ./playback
import ./rules/trial { ticks_between_coins }
import ./rules/vector { Vector }
import ./tuners

// Paints the canvas again whenever anything that it shows has changed.
pub view Painter(pixels_per_mm: F64) {
  task repaint {
    restart on pixels_per_mm,
      game.level,
      drafting.shown,
      tuners.numbered_gaps,
      gap_list.lit,
      guides.lines,
      playback.latest?.recording.trial.ticks,
      playback.spotlight,
      drafting.tool,
      hands.pen

    await next_draw()
    brush = document.element("canvas#board").get_context("2d") else return
    brush.set_transform(pixels_per_mm, 0, 0, pixels_per_mm, 0, 0)
    paint(brush)
  }
}

fn paint(brush: Brush) {
  paint_cabinet(brush)
  paint_drop_zone(brush, game.level.scene)
  paint_purse(brush, game.level.scene, game.kinds, playback.still_in_the_pig())
  for gap in gap_list.lit { paint_light(brush, gap) }
  paint_latest_paths(brush)
  for bar in game.level.scene.bars { paint_bar(brush, bar) }
  paint_drawing(brush)
  if playback.latest is some(latest) { paint_coins(brush, latest.recording) }
  for jar in game.level.scene.jars { paint_jar(brush, jar) }
  paint_shaken_pig(brush)
  paint_stuck_marks(brush)
  if hands.pen is some(place) { paint_pen(brush, place) }
}

// Once the rails have changed, the paths are only a faint reminder.
fn path_opacity() -> F64 {
  if playback.is_outdated { 0.25 } else { 1.0 }
}

fn paint_latest_paths(brush: Brush) {
  recording = playback.latest?.recording else return
  faded(brush, path_opacity(), () => {
    paint_paths(brush, recording, playback.spotlight)
    if playback.results?.story is some(story) {
      paint_bold_path(brush, recording, story.landing, playback.spotlight)
    }
  })
}

// These go over everything else, since a coin can get stuck behind the pig.
fn paint_stuck_marks(brush: Brush) {
  coins = (playback.latest else return).recording.trial.coins
  faded(brush, path_opacity(), () => paint_crosses(brush, coins, playback.spotlight))
  paint_countdowns(brush, coins)
}

fn paint_guides(brush: Brush) {
  for guide in guides.lines { paint_guide(brush, guide) }
  if guides.lines is [only] and drafting.shown.rails.is_empty() {
    write(brush, "Drag from dot to dot to draw a rail", only.middle() + Vector(0, 62), 22, ribbon)
  }
}

fn paint_drawing(brush: Brush) {
  if not playback.is_playing { paint_guides(brush) }
  for rail in drafting.shown.rails {
    if drafting.tool == :move { paint_handles(brush, rail) }
    if not playback.is_playing { paint_slope(brush, rail) }
    paint_rail(brush, rail)
  }

  paint_gaps(brush, tuners.numbered_gaps, game.kinds)
}

// The pig shakes hardest just before each coin, and stops once it's empty.
fn paint_shaken_pig(brush: Brush) {
  scene = game.level.scene
  tick = min(playback.latest?.recording.trial.ticks else 0, scene.purse.size * ticks_between_coins)
  phase = F64(tick % ticks_between_coins) / F64(ticks_between_coins)
  paint_pig(
    brush,
    scene.slot_at(tick),
    (phase * tau * 2.0).sin() * phase,
    (playback.results?.stars else 0) >= 2,
  )
}

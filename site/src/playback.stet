// The trial that's playing, or the latest one.
import ./drafting
import ./fast_play
import ./game
import ./rules/attempt { Attempt, Results }
import ./rules/currency { Kind }
import ./rules/gaps
import ./rules/grid { Segment }
import ./rules/pace
import ./rules/physics { ticks_per_second }
import ./rules/recording { Recording }
import ./rules/tally { Outcome }
import ./sound
import ./tuners

// A hidden tab gets no frames. The trial waits for it, so that nothing happens unseen.
const longest_frame_ms = 250.0

pub var latest: Attempt? = none

// If this is set, only the paths of that kind of coin are shown.
pub var spotlight: Kind? = none

pub live is_playing = @latest is some(latest) and not latest.recording.is_finished()

// Coins never roll among rails that aren't theirs.
tested claim if @is_playing { drafting.shown == @latest?.layout }

pub live results: Results? = @latest?.results(game.level.par)

// Whether there's a trial, and the rails on show differ from its own.
pub live is_outdated = @latest is some(latest) and drafting.shown.rails != latest.layout.rails

pub live outcomes = match @latest {
  some(latest) => tally.outcomes(latest.recording.trial)
  none => game.level.scene.purse.map(kind => Outcome { kind, fate: none })
}

pub fn still_in_the_pig() -> List<Kind> {
  coins = (@latest else return game.level.scene.purse).recording.trial.coins
  coins.filter(coin => coin.delay > 0).map(coin => coin.kind)
}

pub fn shake_or_skip() {
  if @is_playing { skip_to_the_end() } else { shake() }
}

fn shake() {
  drafting.cancel()
  sound.wake()
  rails = game.drawn.rails
  @latest = Attempt {
    recording: Recording(game.level.scene, rails, gaps.find(rails, game.fixed)),
    layout: game.drawn,
    numbered_gaps: tuners.numbered_gaps,
  }
}

// With Fast on, the longest frame would skip a second of play, so hiding the tab resets the clock.
var clock_resets = 0

task follow_the_tab {
  run while fast_play.is_on

  loop {
    await Window.wait_for(["visibilitychange"])
    @clock_resets += 1
  }
}

// A tick is a fixed step of play, so a trial ends in the same way at any frame rate or speed.
task play {
  run while @is_playing
  restart on @clock_resets

  var last_frame = await Window.next_frame(), ticks_due = 0.0
  loop {
    now = await Window.next_frame()
    ticks_due += min(now - last_frame, longest_frame_ms) * F64(ticks_per_second) / 1000.0
    last_frame = now
    while ticks_due >= next_tick_cost() {
      ticks_due -= next_tick_cost()
      tick()
    }

    award_if_finished()
  }
}

// How much of a tick's usual time the next one takes. A countdown can begin in the middle of a
// frame, so this is asked before every tick.
fn next_tick_cost() -> F64 {
  trial = (@latest else panic("a trial is playing")).recording.trial
  1.0 / F64(pace.speed(trial, fast_play.is_on))
}

fn tick() {
  if edit @latest is some(latest) { latest.recording.tick() }
  if @latest is some(latest) { sound.play_latest_tick(latest.recording) }
}

pub fn skip_to_the_end() {
  if not @is_playing { return }
  if edit @latest is some(latest) { latest.recording.finish() }
  award_if_finished()
}

// Plays the trial out if the rails that are about to show aren't its own.
pub fn make_way_for(rails: [Segment]) {
  if @latest is some(latest) and rails != latest.layout.rails { skip_to_the_end() }
}

fn award_if_finished() {
  earned = @results?.stars else return
  game.award(earned)
  sound.play_stars(earned)
}

pub fn toggle_spotlight(kind: Kind) {
  @spotlight = if @spotlight == kind { none } else { kind }
}

pub fn reset() {
  @latest = none
  @spotlight = none
}

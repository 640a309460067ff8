// The clink of coins. A smaller coin rings higher.
import browser
import storage
import ./rules/currency { Kind }
import ./rules/recording { Recording }
import ./rules/tally { Stars }

// Slower knocks, in millimeters a second, are silent, or a rolling coin would buzz.
const softest_knock = 140.0
const star_notes = [523.25, 659.25, 783.99]

pub data Note { hertz: F64, volume: F64, seconds: F64, delay: F64 = 0.0 }

pub port Speaker {
  wake()
  ring(note: Note)
}

live muted = storage.slot("muted", false)
pub live is_muted = @muted.value

pub fn toggle() {
  @muted.set(not @is_muted)
  wake()
}

// A browser allows sound only if it's started by a click or a key.
pub fn wake() {
  if not @is_muted { Speaker.wake() }
}

fn play(note: Note) {
  if not @is_muted { Speaker.ring(note) }
}

fn pitch(kind: Kind) -> F64 { 54_000.0 / F64(kind.diameter) }

pub fn play_latest_tick(recording: Recording) {
  for coin in recording.trial.coins {
    if coin.is_loose() and coin.body.knock > softest_knock {
      play(Note { hertz: pitch(coin.kind), volume: coin.body.knock / 16_000.0, seconds: 0.12 })
    }
  }

  for landing in recording.landings {
    if landing.tick != recording.trial.ticks { continue }
    hertz = if landing.fate == :jar(landing.kind) { pitch(landing.kind) } else { 130.0 }
    play(Note { hertz, volume: 0.07, seconds: 0.45 })
  }
}

pub fn play_stars(stars: Stars) {
  for i in 0..stars {
    play(Note { hertz: star_notes[i], volume: 0.1, seconds: 0.9, delay: F64(i) * 0.15 })
  }
}

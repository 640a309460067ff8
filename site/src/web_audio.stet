import browser
import ./sound { Note, Speaker }

// A metal disc's overtones aren't whole multiples of its note. Each is given with its loudness.
const overtones = [(1.0, 1.0), (2.32, 0.35), (4.1, 0.12)]

var context: AudioContext? = none

pub data WebAudio {}

pub WebAudio is Speaker {
  fn wake(self) {
    if web_audio.context is none and window.supports("AudioContext") {
      web_audio.context = AudioContext()
    }
  }

  fn ring(self, note: Note) {
    audio = web_audio.context else return
    start = audio.current_time + note.delay
    for (ratio, loudness) in overtones {
      tone = OscillatorNode(audio, frequency: note.hertz * ratio)
      fader = GainNode(audio)
      fader.gain.set_value_at_time(note.volume * loudness, start)
      fader.gain.exponential_ramp_to_value_at_time(0.0001, start + note.seconds)
      tone.connect(fader)
      fader.connect(audio.destination)
      tone.start(start)
      tone.stop(start + note.seconds)
    }
  }
}

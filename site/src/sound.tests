import test_tabs { open_tab, wait }
import ./helpers { drag }

shared type FakeSpeaker { notes: List<Note> = [] }

FakeSpeaker is Speaker {
  fn wake(edit self) {}
  fn ring(edit self, note: Note) { @notes.push(note) }
}

test "each spilled coin thuds once, until the sound is turned off for good"
    with test_tabs, Speaker = FakeSpeaker {} {
  tab = open_tab("/")
  tab.set_frame_rate(5)
  tab.click("Shake the pig")
  wait(6s)
  expect Speaker.notes.map(note => note.hertz) == [130.0, 130.0, 130.0, 130.0]

  tab.click("Turn sound off")
  tab.reload()
  tab.click("Shake the pig")
  wait(3s)
  expect Speaker.notes.size == 4
}

// A knock's volume is in proportion to its speed, so this compares the physics to the last bit.
test "a trial has just the same knocks at any frame rate or speed"
    with test_tabs, Speaker = FakeSpeaker {} {
  set_time_limit(120s)
  tab = open_tab("/")
  drag(tab, 200, 250, 300, 330)
  drag(tab, 450, 350, 330, 470)

  var heard = List<List<Note>>()
  for (rate, is_fast) in [(2, false), (7, false), (50, false), (7, true)] {
    if is_fast { tab.click("Fast") }
    start = Speaker.notes.size
    tab.set_frame_rate(rate)
    tab.click("Shake the pig")
    wait(20s)
    heard.push(Speaker.notes[start..])
  }

  expect heard[0].size >= 12 and heard.all(notes => notes == heard[0])
}

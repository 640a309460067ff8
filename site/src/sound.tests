import test_tabs { open_tab, wait }

shared type FakeSpeaker { notes: List<Note> = [] }

FakeSpeaker is Speaker {
  fn wake(edit self) {}
  fn ring(edit self, note: Note) { @notes.push(note) }
}

test "each spilled coin thuds once, until the sound is turned off for good"
    with test_tabs, Speaker = FakeSpeaker {} {
  tab = open_tab("/")
  tab.set_frame_rate(5)
  tab.click("Shake the pig")
  wait(6s)
  expect Speaker.notes.map(note => note.hertz) == [130.0, 130.0, 130.0, 130.0]

  tab.click("Turn sound off")
  tab.reload()
  tab.click("Shake the pig")
  wait(3s)
  expect Speaker.notes.size == 4
}

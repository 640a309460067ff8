// Reads the words that are painted on the board.
import test_tabs { css, open_tab, wait }
import ./helpers { click_with_cut, drag, draw_steep_gap, open_level, run_trial, widths }
import ./paint/brush { Lettering }
import ./rules/currency { Kind }
import ./rules/grid { line }
import ./rules/levels
import ./rules/recording { Recording }

data Word { text: Text, center: Vector }

shared type Reader { words: List<Word> = [] }

Reader is Lettering {
  fn write(edit self, _brush: Brush, text: Str, center: Vector, _size: F64, _color: Str) {
    @words.push(Word { text, center })
  }
}

with test_tabs, Lettering = Reader {}

// All that has been written at a place, oldest first.
fn written_at(words: [Word], place: Vector, within: F64 = 3.0) -> List<Text> {
  words.filter(word => word.center.distance(place) < within).map(word => word.text)
}

// The latest word at each of some places in a row.
fn row(words: [Word], xs: [F64], y: F64) -> Text {
  xs.map(x => Text(written_at(words, Vector(x, y)).last() else "-")).join(" ")
}

test "each jar is labeled with the coins that belong in it" {
  tab = open_tab("/")
  open_level(tab, 9)
  expect row(Lettering.words, [115, 280, 445, 610, 780], 533)
    == "PENNIES DIMES NICKELS QUARTERS DOLLARS"
}

test "each gap's tag gives its width, as the list does, and follows it as it's tuned" {
  tab = open_tab("/")
  drag(tab, 100, 200, 600, 200)
  click_with_cut(tab, 200, 200)
  drag(tab, 400, 200, 440, 200)
  expect row(Lettering.words, [214, 434], 232) == "22 40"

  tab.click("Narrow gap 1")
  tab.click("Widen gap 2")
  expect row(Lettering.words, [214, 434], 232) == "21 41"
  expect widths(tab) == ["21 mm", "41 mm"]
}

test "a rail's slope is written under it, or over it at the foot of the paper" {
  tab = open_tab("/")
  drag(tab, 100, 200, 600, 270)
  expect row(Lettering.words, [348], 252) == "8°"
  drag(tab, 600, 490, 690, 490)
  expect row(Lettering.words, [645], 473) == "0°"
}

test "the board says how many coins of each kind are still in the pig" {
  middles = [633.0, 671.0, 718.0, 776.0, 847.0]
  tab = open_tab("/")
  open_level(tab, 9)
  expect row(Lettering.words, middles, 112) == "×4 ×4 ×4 ×4 ×3"
  run_trial(tab)
  expect row(Lettering.words, middles, 112) == "×0 ×0 ×0 ×0 ×0"
}

// On a level rail, most of the last level's coins come to a stop.
test "every kind of coin counts 3, 2, 1 where it's stuck, and shows each for a second" {
  set_time_limit(120s)
  tab = open_tab("/")
  tab.set_frame_rate(4)
  open_level(tab, 9)
  drag(tab, 10, 300, 890, 300)
  if each(false, true) { tab.click("Fast") }
  tab.click("Shake the pig")
  wait(26s)

  var recording = Recording(levels.all[8].scene, [line(10, 300, 890, 300)], [])
  recording.finish()
  stuck = recording.landings.filter(landing => landing.fate == :stuck)
  expect Kind.all.all(kind => stuck.any(landing => landing.kind == kind))
  for landing in stuck {
    // A still coin stays within 4 mm of one spot, so a nudge can move it by twice that.
    expect written_at(Lettering.words, landing.place, within: 8.0).join("").contains("333322221111")
  }
}

test "the tags of two gaps that are side by side don't cover each other" {
  tab = open_tab("/")
  drag(tab, 100, 200, 600, 200)
  tab.click("Cut")
  drag(tab, 200, 200, 210, 200)
  drag(tab, 236, 200, 225, 200)
  one = Lettering.words.last_where(word => word.text == "10") else panic("a tag")
  other = Lettering.words.last_where(word => word.text == "11") else panic("a tag")
  expect (one.center.x - other.center.x).abs() >= 34.0
    or (one.center.y - other.center.y).abs() >= 24.0
}

test "a gap's tag and tuner have the same number, even once it's been tuned past another gap" {
  tab = open_tab("/")
  drag(tab, 100, 200, 350, 200)
  drag(tab, 100, 400, 350, 400)
  click_with_cut(tab, 221, 200)
  drag(tab, 200, 400, 240, 400)
  for _ in 0..6 { tab.click("Widen gap 2") }
  expect tab.texts(css(".gap b, .gap strong")) == ["#1", "40 mm", "#2", "28 mm"]
  expect row(Lettering.words, [203, 234], 432) == "#1 40"
  expect row(Lettering.words, [201, 232], 232) == "#2 28"
}

test "tags stay during a trial, and are painted before the coins" {
  tab = open_tab("/")
  tab.set_frame_rate(4)
  draw_steep_gap(tab)
  tab.click("Shake the pig")
  wait(2.75s)
  earlier = Lettering.words.size
  wait(250ms)

  // A dime's 10 is written at the origin, which is moved to the coin.
  on_paper =
    Lettering.words[earlier..].filter(word => word.center.y < 3.0 or 140.0 < word.center.y < 490.0)
  expect on_paper.map(word => word.text).join(" ").contains("#1 22 10")
}

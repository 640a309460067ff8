// What one tab does when another saves the game.
import random
import test_tabs { open_tab }
import ./helpers {
  drag, draw_narrow_gap, draw_slope, ink_left, ink_used, open_level, point, run_trial, save_game,
  shown_advice, shown_counts, totals,
}

with test_tabs

test "when another tab changes the rails, this one takes them, and drops its trial and its Undo" {
  tab = open_tab("/")
  drag(tab, 100, 200, 200, 200)
  other = open_tab("/")
  tab.click("Shake the pig")
  expect tab.is_visible("Skip to the end")
  drag(other, 500, 200, 700, 200)
  expect ink_left(tab) == 300 and tab.is_visible("Shake the pig") and tab.is_disabled("Undo")
  expect totals(tab) == "$0.00 $0.00 $0.00 $1.00"
}

test "a tab that has drawn nothing itself drops its trial each time that another changes the rails" {
  other = open_tab("/")
  drag(other, 100, 200, 200, 200)
  tab = open_tab("/")
  for (button, left) in [("Undo", 600), ("Redo", 500)] {
    tab.click("Shake the pig")
    other.click(button)
    expect ink_left(tab) == left and tab.is_visible("Shake the pig")
  }
}

test "another tab's rails drop the counts and advice, even of a gap that they leave alone" {
  tab = open_tab("/")
  draw_narrow_gap(tab)
  run_trial(tab)
  other = open_tab("/")
  expect shown_counts(tab) == ["#1 Too big: 5 dimes, 4 quarters"] and shown_counts(other) == []
  drag(other, 700, 200, 750, 200)
  expect shown_counts(tab) == [] and shown_advice(tab) == []
}

test "a rail that another tab erases while it's held is let go" {
  tab = open_tab("/")
  drag(tab, 100, 200, 400, 200)
  tab.click("Move")
  point(tab, 250, 200)
  tab.pointer_down()
  tab.store(:local, "piggy-bank", "\{}")
  point(tab, 250, 300)
  tab.pointer_up()
  expect ink_left(tab) == 600 and tab.is_disabled("Undo")
}

test "another tab's rails drop the Undo of just their level, though it isn't on show" {
  tab = open_tab("/")
  draw_slope(tab)
  open_level(tab, 2)
  drag(tab, 100, 300, 200, 300)
  other = open_tab("/")
  open_level(other, 1)
  drag(other, 600, 200, 700, 200)

  tab.click("Undo")
  expect ink_used(tab) == 0
  open_level(tab, 1)
  expect ink_used(tab) == 426 and tab.is_disabled("Undo") and tab.is_disabled("Redo")
}

// A tab misses saves while it's frozen, and hears of any a moment late. The other tab's rail is
// 100 mm long.
test "neither Undo nor Redo replaces rails that this tab hasn't heard of" {
  set_time_limit(120s)
  looks_away = each(false, true)
  tab = open_tab("/")
  for key in ["ctrl+z", "ctrl+shift+z"] {
    draw_slope(tab)
    tab.click("Clear the paper")
    tab.click("Undo")
    save_game(tab, [(0, 200, 100, 200)], is_heard: false)
    if looks_away {
      open_level(tab, 2)
      open_level(tab, 1)
    }

    tab.press(key)
    expect ink_used(tab) == 100 and tab.is_disabled("Undo") and tab.is_disabled("Redo")
  }
}

test "rails that were cleared can still be brought back after another tab opens a level" {
  tab = open_tab("/")
  drag(tab, 100, 200, 400, 200)
  tab.click("Clear the paper")
  open_level(open_tab("/"), 2)
  tab.press("ctrl+z")
  expect ink_left(tab) == 300
}

type Errand = open_a_level | draw_on_another_level | earn_stars | mute | switch_fast

test "whatever else another tab saves, this one keeps its tool, its trial and its Undo" {
  set_time_limit(120s)
  tab = open_tab("/")
  draw_slope(tab)
  if each(false, true) {
    open_level(tab, 3)
    open_level(tab, 1)
  }

  other = open_tab("/")
  tab.click("Cut")
  tab.click("Shake the pig")
  match Errand.all[each(0..Errand.all.size)] {
    :open_a_level => open_level(other, 2)
    :draw_on_another_level => {
      open_level(other, 2)
      drag(other, 100, 200, 200, 200)
    }
    :earn_stars => run_trial(other)
    :mute => other.click("Turn sound off")
    :switch_fast => {
      other.click("Fast")
      expect tab.attribute("Fast", "aria-pressed") == "true"
    }
  }

  expect tab.is_visible("Skip to the end") and tab.attribute("Cut", "aria-pressed") == "true"
  expect tab.is_enabled("Undo")
}

type Edit = draw | clear | undo | redo

// What one tab may bring back on one level. Rails are known by the ink that they use.
data Memory { past: List<Int> = [], future: List<Int> = [] }

test "two tabs that edit three levels at random agree with a plain list for each" {
  set_time_limit(180s)
  var rng = random.new(each(1, 2, 3))
  tabs = [open_tab("/"), open_tab("/")]
  var used = [0; 3], memories = List.filled(2, List.filled(3, Memory {}))
  for step in 0..32 {
    (actor, index) = (if rng.below(4) == 0 { 1 } else { 0 }, rng.below(3))
    (tab, before) = (tabs[actor], used[index])
    edit memory = memories[actor][index]
    open_level(tab, index + 1)
    expect ink_used(tab) == before
    expect tab.is_disabled("Undo") == memory.past.is_empty()
    expect tab.is_disabled("Redo") == memory.future.is_empty()

    match [Edit.draw, :draw, :clear, :undo, :undo, :redo][rng.below(6)] {
      :draw => {
        y = F64(150 + step * 10)
        drag(tab, 700, y, F64(710 + step), y)
        used[index] += 10 + step
        memory = Memory { past: memory.past + [before] }
      }
      :clear => if before > 0 {
        tab.click("Clear the paper")
        used[index] = 0
        memory = Memory { past: memory.past + [before] }
      }
      :undo => {
        tab.press("ctrl+z")
        if memory.past.pop() is some(earlier) {
          used[index] = earlier
          memory.future.push(before)
        }
      }
      :redo => {
        tab.press("ctrl+shift+z")
        if memory.future.pop() is some(later) {
          used[index] = later
          memory.past.push(before)
        }
      }
    }

    expect ink_used(tab) == used[index]
    if used[index] != before { memories[1 - actor][index] = Memory {} }
  }
}

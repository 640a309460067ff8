import random
import test_tabs { open_tab }
import ./helpers { drag, draw_slope, ink_used, open_level, save_game }

with test_tabs

test "each level's Undo and Redo outlast a look at another level" {
  tab = open_tab("/")
  draw_slope(tab)
  tab.click("Clear the paper")
  open_level(tab, 2)
  drag(tab, 100, 300, 200, 300)
  open_level(tab, 1)
  tab.click("Undo")
  expect ink_used(tab) == 326

  open_level(tab, 2)
  expect ink_used(tab) == 100
  tab.click("Undo")
  expect ink_used(tab) == 0
  open_level(tab, 1)
  open_level(tab, 2)
  tab.click("Redo")
  expect ink_used(tab) == 100

  tab.reload()
  expect ink_used(tab) == 100 and tab.is_disabled("Undo")
}

test "another tab's rails drop the Undo of just their level, though it isn't on show" {
  tab = open_tab("/")
  draw_slope(tab)
  open_level(tab, 2)
  drag(tab, 100, 300, 200, 300)
  other = open_tab("/")
  open_level(other, 1)
  drag(other, 600, 200, 700, 200)

  tab.click("Undo")
  expect ink_used(tab) == 0
  open_level(tab, 1)
  expect ink_used(tab) == 426 and tab.is_disabled("Undo") and tab.is_disabled("Redo")
}

type Edit = draw | clear | undo | redo

// What one tab may bring back on one level. Rails are known by the ink that they use.
data Memory { past: List<Int> = [], future: List<Int> = [] }

test "two tabs that edit three levels at random agree with a plain list for each" {
  set_time_limit(180s)
  var rng = random.new(each(1, 2, 3))
  tabs = [open_tab("/"), open_tab("/")]
  var used = [0; 3], memories = List.filled(2, List.filled(3, Memory {}))
  for step in 0..32 {
    (actor, index) = (if rng.below(4) == 0 { 1 } else { 0 }, rng.below(3))
    (tab, before) = (tabs[actor], used[index])
    edit memory = memories[actor][index]
    open_level(tab, index + 1)
    expect ink_used(tab) == before
    expect tab.is_disabled("Undo") == memory.past.is_empty()
    expect tab.is_disabled("Redo") == memory.future.is_empty()

    match [Edit.draw, :draw, :clear, :undo, :undo, :redo][rng.below(6)] {
      :draw => {
        y = F64(150 + step * 10)
        drag(tab, 700, y, F64(710 + step), y)
        used[index] += 10 + step
        memory = Memory { past: memory.past + [before] }
      }
      :clear => if before > 0 {
        tab.click("Clear the paper")
        used[index] = 0
        memory = Memory { past: memory.past + [before] }
      }
      :undo => {
        tab.press("ctrl+z")
        if memory.past.pop() is some(earlier) {
          used[index] = earlier
          memory.future.push(before)
        }
      }
      :redo => {
        tab.press("ctrl+shift+z")
        if memory.future.pop() is some(later) {
          used[index] = later
          memory.past.push(before)
        }
      }
    }

    expect ink_used(tab) == used[index]
    if used[index] != before { memories[1 - actor][index] = Memory {} }
  }
}

// A tab misses saves while it's frozen, and hears of any a moment late. The other tab's rail is
// 100 mm long.
test "neither Undo nor Redo replaces rails that this tab hasn't heard of" {
  set_time_limit(120s)
  looks_away = each(false, true)
  tab = open_tab("/")
  for key in ["ctrl+z", "ctrl+shift+z"] {
    draw_slope(tab)
    tab.click("Clear the paper")
    tab.click("Undo")
    save_game(tab, [(0, 200, 100, 200)], is_heard: false)
    if looks_away {
      open_level(tab, 2)
      open_level(tab, 1)
    }

    tab.press(key)
    expect ink_used(tab) == 100 and tab.is_disabled("Undo") and tab.is_disabled("Redo")
  }
}

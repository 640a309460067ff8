// Rails in the same places give the same results, however they came to be there.
import test_tabs { BrowserTab, css, open_tab }
import ./helpers { drag, open_level, results, run_trial, shown_advice, widths }

with test_tabs

// On level 9, coins pile up between these two rails, where the least difference grows.
fn draw_chute(tab: BrowserTab) {
  open_level(tab, 9)
  drag(tab, 20, 230, 110, 340)
  drag(tab, 220, 280, 130, 340)
}

test "rails give the same results when they're drawn from their other ends, in either order" {
  set_time_limit(120s)
  tab = open_tab("/")
  draw_chute(tab)
  run_trial(tab)
  first = results(tab)
  upward = [(110.0, 340.0, 20.0, 230.0), (130.0, 340.0, 220.0, 280.0)]
  for rails in [upward[..], upward.reversed()[..]] {
    tab.click("Clear the paper")
    for (from_x, from_y, to_x, to_y) in rails { drag(tab, from_x, from_y, to_x, to_y) }
    run_trial(tab)
    expect results(tab) == first
  }
}

test "rails give the same results after their ends are moved away and back" {
  set_time_limit(120s)
  tab = open_tab("/")
  draw_chute(tab)
  run_trial(tab)
  first = results(tab)
  tab.click("Move")
  for (x, y) in [(20.0, 230.0), (220.0, 280.0)] {
    drag(tab, x, y, x + 20.0, y)
    expect tab.is_visible(css(".verdict .outdated"))
    drag(tab, x + 20.0, y, x, y)
  }

  expect tab.count(css(".outdated")) == 0
  run_trial(tab)
  expect results(tab) == first
}

// The quarter reaches the two middle gaps at the same moment, and jams at both. A reload forgets
// that one was tuned past the other.
test "the advice is about the same gap however tuning has numbered the gaps" {
  set_time_limit(120s)
  tab = open_tab("/")
  open_level(tab, 2)
  drag(tab, 97, 289, 199, 316)
  drag(tab, 137, 342, 274, 383)
  drag(tab, 221, 272, 225, 319)
  tab.click("Widen gap 2")
  for number in [2, 3] {
    run_trial(tab)
    expect widths(tab)[number - 1] == "23 mm"
    expect shown_advice(tab)[1].starts_with("Widen gap {number} to over 48 mm")
    tab.reload()
  }
}

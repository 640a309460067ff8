import test_tabs { css, open_tab }
import ./colors
import ./helpers { drag, open_level, run_trial, shows }

with test_tabs

test "each kind's row counts its own coins" {
  tab = open_tab("/")
  open_level(tab, 2)
  expect tab.texts(css("tbody tr")) == ["dime 18 mm 0/5 0 0", "quarter 48 mm 0/4 0 0"]
  run_trial(tab)
  expect tab.texts(css("tbody tr")) == ["dime 18 mm 0/5 0 5", "quarter 48 mm 0/4 0 4"]
  drag(tab, 120, 290, 600, 357)
  run_trial(tab)
  expect tab.texts(css("tbody tr")) == ["dime 18 mm 0/5 5 0", "quarter 48 mm 4/4 0 0"]
}

// The rail is at y = 330 there. A dime's center rides 11.3 mm above it, and a quarter's 26.4.
test "each kind's paths have its color, and pressing a kind hides the others" {
  tab = open_tab("/")
  open_level(tab, 2)
  drag(tab, 120, 290, 600, 340)
  run_trial(tab)
  expect shows(tab, 504, 318.7, colors.dime_tint) and shows(tab, 504, 303.6, colors.quarter_tint)
  tab.click("dime 18 mm")
  expect shows(tab, 504, 318.7, colors.dime_tint)
    and not shows(tab, 504, 303.6, colors.quarter_tint)
  tab.click("dime 18 mm")
  expect shows(tab, 504, 303.6, colors.quarter_tint)
}

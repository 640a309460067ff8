import test_tabs { open_tab }
import ./helpers { shows }

with test_tabs

test "the pig hangs over the paper, and the jar has its coin's color" {
  tab = open_tab("/")
  expect shows(tab, 260, 70, 0xfbdcdb)
  expect shows(tab, 245, 305, 0xfbf5e6)
  expect shows(tab, 630, 521, 0x9a72dc)
}

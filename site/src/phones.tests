// The page on touch screens. Sizes and places on the screen are in CSS pixels.
import random
import test_tabs { BoundingBox, BrowserTab, css, open_blank_tab, open_tab }
import ./helpers {
  board, drag, draw_solution, ink_used, open_level, run_trial, saved_game, totals, touch,
}

with test_tabs

const page = css("html")

data Phone { tab: BrowserTab, width: F64, height: F64 }

fn open_phone(width: Int, height: Int) -> Phone {
  tab = open_blank_tab()
  tab.add_touch_screen()
  tab.resize(width, height)
  tab.visit("/")
  Phone { tab, width: F64(width), height: F64(height) }
}

fn Phone.shows_all_of(self, box: BoundingBox) -> Bool {
  0.0 <= box.x <= @width - box.width and 0.0 <= box.y <= @height - box.height
}

// The middle of the widest strip of the screen that's beside, above or below the board, if that's
// at least 44 pixels across.
fn Phone.room_to_swipe(self) -> (F64, F64)? {
  box = @tab.bounding_box(board)
  above = box.y.clamp(0.0, @height)
  below = (@height - box.y - box.height).clamp(0.0, @height)
  right = @width - box.x - box.width
  strips = [
    (box.x, (box.x / 2.0, @height / 2.0)),
    (right, (@width - right / 2.0, @height / 2.0)),
    (above, (@width / 2.0, above / 2.0)),
    (below, (@width / 2.0, @height - below / 2.0)),
  ]

  (across, middle) = try strips.max_by(strip => strip.0)
  if across >= 44.0 { middle } else { none }
}

// A positive distance scrolls toward the foot of the page. The browser ignores a swipe's first 15
// pixels.
fn Phone.swipe(self, distance: F64) {
  (x, y) = @room_to_swipe() else panic("the board leaves no room to swipe")
  end = (y - distance - 15.0.copysign(distance)).clamp(1.0, @height - 1.0)
  scrolled = -@tab.bounding_box(page).y
  @tab.finger_down(page, x, y + scrolled)
  @tab.finger_move(page, x, end + scrolled)
  @tab.finger_up()
}

// Swipes until all of the target shows, and returns whether it came to that.
fn Phone.swipe_to(self, target: Str) -> Bool {
  for _ in 0..12 {
    box = @tab.bounding_box(target)
    if @shows_all_of(box) { return true }
    @swipe((box.y + box.height / 2.0 - @height / 2.0).clamp(-150.0, 150.0))
  }

  false
}

test "a phone held sideways shows the whole board, and swipes reach Shake and Undo" {
  set_time_limit(120s)
  (width, height) = each((844, 390), (740, 360), (667, 375))
  phone = open_phone(width, height)
  tab = phone.tab
  for target in [board, "Shake the pig", board, "Undo", board] { expect phone.swipe_to(target) }
  expect ink_used(tab) == 0

  scale = tab.bounding_box(board).width / 900.0
  touch(tab, 210, 290)
  tab.finger_move(board, 530.0 * scale, 350.0 * scale)
  tab.finger_up()
  run_trial(tab)
  expect ink_used(tab) == 326 and totals(tab) == "$1.00 $0.00 $0.00 $0.00"
}

// Swipes in short steps until the page stops, and returns how many buttons never showed whole.
fn Phone.buttons_missed(self, step: F64) -> Int {
  var seen = Set<Int>(), buttons = List<BoundingBox>()
  loop {
    latest = @tab.bounding_boxes(css("button"))
    if latest == buttons { return buttons.size - seen.size }
    buttons = latest
    for index, box in buttons {
      if @shows_all_of(box) { _ = seen.add(index) }
    }

    @swipe(step)
  }
}

// The short and long sides of the smallest, squarest and largest screens, and of some in between.
fn screens() -> List<(Int, Int)> {
  var rng = random.new(1)
  extremes: List<(Int, Int)> = [(320, 480), (320, 960), (480, 520), (480, 960)]
  extremes + List.filled_by(4, _ => (320 + rng.below(160), 520 + rng.below(440)))
}

test "on any phone, either way up, the board fits and swipes reach every button, drawing nothing" {
  set_time_limit(120s)
  (short, long) = screens()[each(0..8)]
  tab = open_phone(1280, 800).tab
  draw_solution(tab, 9)
  run_trial(tab)
  saved = saved_game(tab)

  for (width, height) in [(long, short), (short, long)] {
    tab.resize(width, height)
    tab.scroll_by(page, 0, -9000)
    phone = Phone { tab, width: F64(width), height: F64(height) }
    expect phone.buttons_missed(90) == 0 and phone.buttons_missed(-120) == 0
    expect phone.swipe_to(board) and not tab.overflows_horizontally(page)
    expect saved_game(tab) == saved
  }
}

test "the largest level fits a phone" {
  tab = open_tab("/")
  tab.resize(360, 740, pixel_ratio: 3.0)
  open_level(tab, 9)
  drag(tab, 50, 200, 850, 300)
  run_trial(tab)
  expect not tab.overflows_horizontally(css("html, .sheet, .coins, [role=tablist]"))
}

// Steps that the page tests share. Places on the board are in its millimeters.
import test_tabs { BrowserTab, TestColor, css }
import ./colors
import ./rules/levels

pub const board = css("canvas")

fn scale(tab: BrowserTab) -> F64 { tab.bounding_box(board).width / 900.0 }

pub fn point(tab: BrowserTab, x: F64, y: F64) {
  tab.point_at(board, x * scale(tab), y * scale(tab))
}

pub fn drag(tab: BrowserTab, from_x: F64, from_y: F64, to_x: F64, to_y: F64) {
  point(tab, from_x, from_y)
  tab.pointer_down()
  point(tab, to_x, to_y)
  tab.pointer_up()
}

pub fn click_at(tab: BrowserTab, x: F64, y: F64) { drag(tab, x, y, x, y) }

// This leaves Cut in the hand.
pub fn click_with_cut(tab: BrowserTab, x: F64, y: F64) {
  tab.click("Cut")
  click_at(tab, x, y)
}

pub fn touch(tab: BrowserTab, x: F64, y: F64) {
  tab.finger_down(board, x * scale(tab), y * scale(tab))
}

// Reads the 500 in "Ink: 100 mm used, 500 left".
pub fn ink_left(tab: BrowserTab) -> Int? { tab.texts(css(".ink"))[0].split(' ').list()[4].to_int() }

pub fn ink_used(tab: BrowserTab) -> Int? { tab.texts(css(".ink"))[0].split(' ').list()[1].to_int() }

pub fn has_rail_at(tab: BrowserTab, x: F64, y: F64) -> Bool { shows(tab, x, y, colors.rail) }

pub fn color_at(tab: BrowserTab, x: F64, y: F64) -> TestColor {
  tab.color_at(board, x * scale(tab), y * scale(tab))
}

// Whether the board has about this color, given as 0xrrggbb, at a place.
pub fn shows(tab: BrowserTab, x: F64, y: F64, color: Int) -> Bool {
  found = color_at(tab, x, y)
  wanted = [(found.r, color >> 16), (found.g, (color >> 8) & 255), (found.b, color & 255)]
  wanted.all(((part, expected)) => (part - expected).abs() <= 40)
}

pub fn run_trial(tab: BrowserTab) {
  tab.click("Shake the pig")
  tab.click("Skip to the end")
}

// The money in the right jars, in the wrong ones, spilled, and still to come.
pub fn totals(tab: BrowserTab) -> Text { tab.texts(css(".takings strong, .totals dd")).join(" ") }

// All that the page says of a trial: the totals, the table, the stars, the advice and the counts.
pub fn results(tab: BrowserTab) -> List<Text> { tab.texts(css(".sheet, .counts")) }

// The stars that the latest trial earned.
pub fn stars(tab: BrowserTab) -> Int { tab.count(css("h3 .earned")) }

// Each gap's width, in the order of their numbers.
pub fn widths(tab: BrowserTab) -> List<Text> { tab.texts(css(".gap strong")) }

// The toasts, without the sign on the button that dismisses each.
pub fn messages(tab: BrowserTab) -> List<Text> {
  tab.texts(css(".toast")).map(text => text.replace(" ×", ""))
}

pub fn saved_game(tab: BrowserTab) -> Text? { tab.stored(:local, "piggy-bank") }

// Saves a game with these rails on level 1, as another tab or an earlier visit would have. The JSON
// is written by hand, so that a change to the format can't pass.
pub fn save_game(tab: BrowserTab, rails: [(Int, Int, Int, Int)], is_heard: Bool = true) {
  listed = rails.map(((from_x, from_y, to_x, to_y)) => {
    `{"from": ` + saved_point(from_x, from_y) + `, "to": ` + saved_point(to_x, to_y) + `}`
  })

  game = `{"work": {"first-roll": {"rails": [` + listed.join(", ") + `]}}}`
  tab.store(:local, "piggy-bank", game, is_heard: is_heard)
}

// A save counts in sixteenths of a millimeter.
fn saved_point(x: Int, y: Int) -> Text { "\{\"x\": {x * 16}, \"y\": {y * 16}}" }

pub fn open_level(tab: BrowserTab, number: Int) { tab.click(css("[role=tab]:nth-child({number})")) }

// On level 1, every coin gets stuck in the cup, which costs 200 mm.
pub fn draw_cup(tab: BrowserTab) {
  drag(tab, 180, 320, 240, 400)
  drag(tab, 300, 320, 240, 400)
}

// On level 1, the slope earns three stars, and costs 326 mm.
pub fn draw_slope(tab: BrowserTab) { drag(tab, 210, 290, 530, 350) }

pub fn draw_solution(tab: BrowserTab, number: Int) {
  open_level(tab, number)
  for rail in levels.all[number - 1].solution {
    (from, to) = (rail.from.place(), rail.to.place())
    drag(tab, from.x, from.y, to.x, to.y)
  }
}

// On level 2, the gap is 16 mm wide, and every coin rolls on to the quarters' jar.
pub fn draw_narrow_gap(tab: BrowserTab) {
  open_level(tab, 2)
  drag(tab, 120, 290, 350, 322)
  drag(tab, 370, 325, 600, 357)
}

// On level 2, the gap is 22 mm wide, but the dimes are going so fast that they skip it.
pub fn draw_steep_gap(tab: BrowserTab) {
  open_level(tab, 2)
  drag(tab, 120, 250, 350, 312)
  drag(tab, 375, 319, 600, 379)
}

pub fn shown_counts(tab: BrowserTab) -> List<Text> { tab.texts(css(".counts .entry")) }

// The story from the coin's kind onward, and then the remedy.
pub fn shown_advice(tab: BrowserTab) -> List<Text> {
  tab.texts(css(".story, .remedy"))
    .map(text => text.replace("The first coin to go astray was ", ""))
}

// Steps that the page tests share. Places on the board are in its millimeters.
import test_tabs { BrowserTab, css }

pub const board = css("canvas")

fn scale(tab: BrowserTab) -> F64 { tab.bounding_box(board).width / 900.0 }

// Whether the board has about this color, given as 0xrrggbb, at a place.
pub fn shows(tab: BrowserTab, x: F64, y: F64, color: Int) -> Bool {
  found = tab.color_at(board, x * scale(tab), y * scale(tab))
  wanted = [(found.r, color >> 16), (found.g, (color >> 8) & 255), (found.b, color & 255)]
  wanted.all(((part, expected)) => (part - expected).abs() <= 40)
}

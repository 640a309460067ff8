// The player's rails, and the marks that help to draw them.
import browser
import ../rules/clearance { thickness }
import ../rules/currency { Kind }
import ../rules/gaps { Gap }
import ../rules/grid { Segment }
import ../rules/layout { paper_bottom, paper_top }
import ../rules/numbering { Numbered, mark }
import ../rules/scene
import ../rules/vector { Vector }
import ./brush { Brush, box, disc, ink, join, outline, ribbon, rule, write }
import ./mint { metal }

const pencil = "#66708f"
const glow = "#ffd23f"
const tag_spacing = 26.0

// A shorter rail has no room for its slope to be written under it.
const shortest_labeled = 60.0

pub fn paint_rail(brush: Brush, rail: Segment) { rule(brush, rail, thickness, ink) }

pub fn paint_handles(brush: Brush, rail: Segment) {
  for end in [rail.from, rail.to] { disc(brush, end.place(), 9, "rgb(35 48 92 / 0.22)") }
}

pub fn paint_slope(brush: Brush, rail: Segment) {
  if rail.length() < shortest_labeled { return }

  side = rail.direction().turned()
  down = side * 17.0.copysign(side.y)
  offset = if fits_on_paper(rail.middle().y + down.y) { down } else { down * -1.0 }
  write(brush, "{rail.degrees()}°", rail.middle() + offset, 14, pencil)
}

// A gap's tag has its number on a dark badge, its width, and a dot for each kind of coin that fits.
data Tag { gap: Gap, number: Int, fitting: List<Kind>, left: F64, width: F64, y: F64 }

fn badge_width(number: Int) -> F64 { 12.0 + F64(mark(number).size) * 8.0 }

fn place_tags(gaps: [Numbered], kinds: [Kind]) -> List<Tag> {
  var tags = List<Tag>()
  for shown in gaps {
    Numbered { gap, number } = shown
    fitting = kinds.filter(kind => gap.fits(kind))
    width = badge_width(number) + 34.0 + F64(fitting.size) * 12.0
    left = (gap.middle().x - width / 2.0).clamp(2.0, scene.width - width - 2.0)
    neighbors = tags.filter(other => other.left < left + width and left < other.left + other.width)
    tags.push(Tag { gap, number, fitting, left, width, y: free_height(gap, neighbors) })
  }

  tags
}

// A tag takes the first free place on the paper below its gap, or else above it. If there's no room
// at all, it covers another, and the list of gaps still has both.
fn free_height(gap: Gap, neighbors: [Tag]) -> F64 {
  below = max(gap.near_side.y, gap.far_side.y) + 32.0
  above = min(gap.near_side.y, gap.far_side.y) - 32.0
  steps = List.filled_by(14, row => F64(row) * tag_spacing)
  heights =
    (steps.map(step => below + step) + steps.map(step => above - step)).filter(fits_on_paper)
  heights.first_where(y => neighbors.all(tag => (tag.y - y).abs() >= tag_spacing)) else heights[0]
}

// Whether a tag or a label at this height is on the paper, where no jar or pig can cover it.
fn fits_on_paper(y: F64) -> Bool { F64(paper_top + 12) <= y <= F64(paper_bottom - 12) }

// This goes under the rails, and is wide enough to show round the narrowest gap.
pub fn paint_light(brush: Brush, gap: Gap) {
  join(brush, [gap.near_side, gap.far_side], 32, ribbon)
  join(brush, [gap.near_side, gap.far_side], 28, glow)
}

// The lines come first, so that none crosses a tag.
pub fn paint_gaps(brush: Brush, gaps: [Numbered], kinds: [Kind]) {
  tags = place_tags(gaps, kinds)
  for tag in tags {
    join(brush, [tag.gap.near_side, tag.gap.far_side], 1, pencil)
    join(brush, [tag.gap.middle(), Vector(tag.gap.middle().x, tag.y)], 1, pencil)
  }

  for tag in tags { paint_tag(brush, tag) }
}

fn paint_tag(brush: Brush, tag: Tag) {
  // It writes the width in ink and the number in white, and nothing else.
  claim write.calls.size == 2
  claim any write(_, text, _, _, color) returned _ { text == "{tag.gap.width()}" and color == ink }
  claim any write(_, text, _, _, color) returned _ { text == "#{tag.number}" and color == "white" }

  Tag { gap, number, fitting, left, width, y } = tag
  badge = badge_width(number)
  box(brush, left, y - 12.0, width, 24, "white", corner: 12)
  outline(brush, 1, pencil)
  box(brush, left, y - 12.0, badge, 24, ink, corner: 12)
  write(brush, mark(number), Vector(left + badge / 2.0, y), 14, "white")
  write(brush, "{gap.width()}", Vector(left + badge + 17.0, y), 15, ink)
  for i, kind in fitting {
    disc(brush, Vector(left + badge + 35.0 + F64(i) * 12.0, y), 5, metal(kind).tint)
  }
}

// A dashed line to trace over.
pub fn paint_guide(brush: Brush, guide: Segment) {
  brush.save()
  brush.set_line_dash([7.0, 8.0])
  rule(brush, guide, 2.5, ribbon)
  brush.restore()
  for end in [guide.from, guide.to] { disc(brush, end.place(), 5, ribbon) }
}

// The keyboard's pen shows as a cross.
pub fn paint_pen(brush: Brush, place: Vector) {
  for arm in [Vector(12, 0), Vector(0, 12)] { join(brush, [place - arm, place + arm], 2, ribbon) }
}

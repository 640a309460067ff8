// The parts of the scene that never move.
import browser
import math { pi }
import ../rules/clearance { thickness }
import ../rules/grid { Segment }
import ../rules/layout { paper_bottom, paper_top }
import ../rules/scene { Jar, floor_y, height, jar_top, width }
import ../rules/vector { Vector }
import ./brush { Brush, box, brass, cream, disc, join, outline, rule, write }
import ./mint { Metal, metal }

const glass = "#a9d0d6"

pub fn paint_cabinet(brush: Brush) {
  paint_wallpaper(brush)
  paint_paper(brush)
  box(brush, 0, floor_y, width, height - floor_y, "#7a4a2c")
  box(brush, 0, floor_y, width, 4, "#a9713f")
  box(brush, 0, 5, width, 5, brass)
  box(brush, 0, 5, width, 1.5, "#f0d692")
}

fn paint_wallpaper(brush: Brush) {
  box(brush, 0, 0, width, height, "#1f4550")
  for stripe in 0..15 {
    x = 15.0 + F64(stripe) * 60.0
    box(brush, x, 0, 30, height, "#234c58")
    for row in 0..20 {
      disc(brush, Vector(x + 15.0, 28.0 + F64(row) * 31.0), 2, "#33636e")
    }
  }
}

fn paint_paper(brush: Brush) {
  (top, depth) = (F64(paper_top), F64(paper_bottom - paper_top))
  box(brush, 0, top, width, depth + 8.0, "rgb(0 0 0 / 0.25)")
  box(brush, 0, top - 4.0, width, depth + 8.0, cream)
  for x in 0..900 by 10 { box(brush, F64(x) - 0.4, top, 0.8, depth, ruling(x)) }
  for y in paper_top..=paper_bottom by 10 {
    box(brush, 0, F64(y) - 0.4, width, 0.8, ruling(y - paper_top))
  }
}

fn ruling(mm: Int) -> Str {
  if mm % 50 == 0 { "rgb(70 120 150 / 0.2)" } else { "rgb(70 120 150 / 0.07)" }
}

pub fn paint_bar(brush: Brush, bar: Segment) {
  rule(brush, bar, thickness, "#85611c")
  rule(brush, bar, 2, "#e2b95f")
}

// The glass is painted over the coins that are in it.
pub fn paint_jar(brush: Brush, jar: Jar) {
  claim write.calls.size == 1
  claim before write(_, text, center, _, _) {
    text == jar.kind.plural.upper_ascii() and identical(center.x, (jar.left + jar.right) / 2.0)
  }

  base = floor_y - 2.0
  brush.begin_path()
  brush.move_to(jar.left, jar_top)
  brush.arc_to(jar.left, base, jar.middle(), base, 24)
  brush.arc_to(jar.right, base, jar.right, jar_top, 24)
  brush.line_to(jar.right, jar_top)
  brush.fill_style = "rgb(200 240 245 / 0.16)"
  brush.fill()
  outline(brush, thickness, glass)

  for thread in [0.0, 7.0] {
    brush.begin_path()
    brush.ellipse(jar.middle(), jar_top + thread, jar.right - jar.middle(), 6, 0, 0, pi)
    outline(brush, 2, glass)
  }

  glint = Vector(jar.left + 8.0, jar_top + 22.0)
  join(brush, [glint, glint + Vector(0, 56)], 3, "rgb(255 255 255 / 0.25)")
  paint_label(brush, jar)
}

fn paint_label(brush: Brush, jar: Jar) {
  Metal { shine, tint, shade } = metal(jar.kind)
  box(brush, jar.middle() - 49.0, jar_top + 21.0, 98, 25, shine, corner: 6)
  outline(brush, 3, tint)
  write(brush, jar.kind.plural.upper_ascii(), Vector(jar.middle(), jar_top + 33.5), 15, shade)
}

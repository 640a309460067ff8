// How each kind of coin looks.
import browser
import math { tau }
import ../rules/currency { Kind }
import ../rules/vector { Vector }
import ./brush { Brush, disc, oval, placed, ring, write }

// `tint` stands for the kind wherever it's shown.
pub data Metal { shine: Literal, tint: Literal, shade: Literal }

pub table metal(kind: Kind) -> Metal {
  :dime    => Metal { shine: "#e3f2ff", tint: "#3d93dc", shade: "#17456f" }
  :penny   => Metal { shine: "#ffd9bd", tint: "#e06a2f", shade: "#74290a" }
  :nickel  => Metal { shine: "#dff7ea", tint: "#2fa67b", shade: "#12513b" }
  :quarter => Metal { shine: "#f1e9ff", tint: "#9a72dc", shade: "#472a7d" }
  :dollar  => Metal { shine: "#fff4c2", tint: "#dca513", shade: "#6e4e00" }
}

pub fn paint_coin(brush: Brush, kind: Kind, center: Vector, angle: F64) {
  radius = F64(kind.diameter) / 2.0
  Metal { shine, tint, shade } = metal(kind)
  disc(brush, center, radius, shade)

  // The light stays at the top left, while the stamp turns with the coin.
  face = brush.create_linear_gradient(
    center.x - radius,
    center.y - radius,
    center.x + radius,
    center.y + radius,
  )
  face.add_color_stop(0.25, shine)
  face.add_color_stop(1, tint)
  brush.fill_style = face
  brush.begin_path()
  brush.arc(center.x, center.y, radius - 1.0, 0, tau)
  brush.fill()

  placed(brush, center, angle, () => {
    brush.set_line_dash([0.1, 3.0])
    ring(brush, Vector {}, radius * 0.8, 0.6 + radius / 24.0, tint)
    stamp = if kind == :dollar { "$1" } else { "{kind.cents}" }
    write(brush, stamp, Vector {}, radius * 0.8 + 2.0, shade)
  })
}

// A coin that's lying down, seen from a little above.
pub fn paint_flat_coin(brush: Brush, kind: Kind, center: Vector) {
  radius = F64(kind.diameter) / 2.0
  Metal { shine, tint, shade } = metal(kind)
  depth = 2.0 + radius * 0.18
  oval(brush, center + Vector(0, 4.5), radius, depth, shade)
  for edge in [3.0, 1.5, 0.0] { oval(brush, center + Vector(0, edge), radius, depth, tint) }
  oval(brush, center, radius - 1.5, depth - 1.0, shine)
}

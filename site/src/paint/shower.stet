// The coins of a trial: their paths, the ones on their way, and the ones that have landed.
import browser
import ../rules/coin { Coin }
import ../rules/currency { Kind }
import ../rules/recording { Landing, Recording, settling_ticks }
import ../rules/scene { Jar, floor_y, width }
import ../rules/vector { Vector }
import ../rules/watch { countdown_length }
import ./mint { metal, paint_coin, paint_flat_coin }
import ./pen { Pen, alarm, disc, faded, join, placed, ring, write }

pub fn paint_paths(pen: Pen, recording: Recording, only: Kind?) {
  for i, coin in recording.trial.coins {
    if only is some(kind) and kind != coin.kind { continue }
    faded(pen, 0.55, () => join(pen, recording.paths[i], 2.5, metal(coin.kind).tint))
  }
}

// Its dark edge sets it off from the other paths of its kind.
pub fn paint_bold_path(pen: Pen, recording: Recording, landing: Landing, only: Kind?) {
  if only is some(kind) and kind != landing.kind { return }
  join(pen, recording.paths[landing.coin], 8, metal(landing.kind).shade)
  join(pen, recording.paths[landing.coin], 3.5, metal(landing.kind).tint)
}

pub fn paint_crosses(pen: Pen, coins: [Coin], only: Kind?) {
  for coin in coins {
    if only is some(kind) and kind != coin.kind { continue }
    if coin.fate == :stuck { paint_cross(pen, coin.center.place()) }
  }
}

fn paint_cross(pen: Pen, place: Vector) {
  for arm in [Vector(6, 6), Vector(6, -6)] { join(pen, [place - arm, place + arm], 3.5, alarm) }
}

pub fn paint_coins(pen: Pen, recording: Recording) {
  // No coin that has left the pig is left out.
  claim every landing in recording.landings {
    any paint_landing(_, painted, _, _) returned _ { identical(painted, landing) }
  }

  claim every coin in recording.trial.coins {
    if coin.is_loose() {
      any paint_coin(_, kind, center, _) returned _ {
        kind == coin.kind and identical(center, coin.center.place())
      }
    }
  }

  for order, landing in recording.landings {
    rest = resting_place(landing, recording.landings[..order], recording.trial.scene.jars)
    paint_landing(
      pen,
      landing,
      rest,
      F64(recording.trial.ticks - landing.tick) / F64(settling_ticks),
    )
  }

  for coin in recording.trial.coins {
    if coin.is_loose() {
      paint_coin(pen, coin.kind, coin.center.place(), coin.body.angle)
    }
  }
}

pub fn paint_countdowns(pen: Pen, coins: [Coin]) {
  // Each coin whose countdown is running has the seconds that are left written on it.
  claim every coin in coins {
    if coin.is_loose() and coin.watch.waited() > 0 {
      any write(_, text, center, _, _) returned _ {
        text == "{coin.watch.seconds_left()}" and identical(center, coin.center.place())
      }
    }
  }

  for coin in coins {
    if coin.is_loose() and coin.watch.waited() > 0 { paint_countdown(pen, coin) }
  }
}

fn paint_countdown(pen: Pen, coin: Coin) {
  center = coin.center.place()
  left = 1.0 - F64(coin.watch.waited()) / F64(countdown_length)
  ring(pen, center, coin.body.radius + 4.0, 4, alarm, part: left)
  disc(pen, center, coin.body.radius * 0.4 + 6.0, alarm)
  write(pen, "{coin.watch.seconds_left()}", center, coin.body.radius * 0.5 + 10.0, "white")
}

// Coins make two stacks in a jar, and lie scattered on the floor.
fn resting_place(landing: Landing, earlier: [Landing], jars: [Jar]) -> Vector {
  if jars.first_where(jar => landing.fate == :jar(jar.kind)) is some(jar) {
    below = earlier.count(other => other.fate == landing.fate)
    side = (jar.right - jar.left) * if below % 2 == 0 { -0.19 } else { 0.19 }
    return Vector(
      jar.middle() + side + F64(below * 2 % 5 - 2),
      floor_y - 16.0 - F64(below / 2) * 5.5,
    )
  }

  order = earlier.size
  radius = F64(landing.kind.diameter) / 2.0
  x = landing.place.x + F64(order * 37 % 61 - 30)
  Vector(x.clamp(radius, width - radius), floor_y + 8.0 + F64(order * 7 % 17))
}

fn paint_landing(pen: Pen, landing: Landing, rest: Vector, progress: F64) {
  if progress >= 1.0 {
    paint_flat_coin(pen, landing.kind, rest)
  } else if landing.fate == :stuck {
    // It fades from one place to the other, since a fall would take it through the rails.
    faded(pen, 1.0 - progress, () => paint_coin(pen, landing.kind, landing.place, 0.0))
    faded(pen, progress, () => paint_flat_coin(pen, landing.kind, rest))
  } else {
    eased = 1.0 - (1.0 - progress).powi(3)
    placed(pen, landing.place.toward(rest, eased), 0.0, () => {
      pen.scale(1, 1.0 - 0.72 * eased)
      paint_coin(pen, landing.kind, Vector {}, 0.0)
    })
  }
}

// The coins of a trial: their paths, the ones on their way, and the ones that have landed.
import browser
import ../rules/coin { Coin }
import ../rules/currency { Kind }
import ../rules/recording { Landing, Recording, settling_ticks }
import ../rules/scene { Jar, floor_y, width }
import ../rules/vector { Vector }
import ../rules/watch { countdown_length }
import ./brush { Brush, alarm, disc, faded, join, placed, ring, write }
import ./mint { metal, paint_coin, paint_flat_coin }

pub fn paint_paths(brush: Brush, recording: Recording, only: Kind?) {
  for i, coin in recording.trial.coins {
    if only is some(kind) and kind != coin.kind { continue }
    faded(brush, 0.55, () => join(brush, recording.paths[i], 2.5, metal(coin.kind).tint))
  }
}

// Its dark edge sets it off from the other paths of its kind.
pub fn paint_bold_path(brush: Brush, recording: Recording, landing: Landing, only: Kind?) {
  if only is some(kind) and kind != landing.kind { return }
  join(brush, recording.paths[landing.coin], 8, metal(landing.kind).shade)
  join(brush, recording.paths[landing.coin], 3.5, metal(landing.kind).tint)
}

pub fn paint_crosses(brush: Brush, coins: [Coin], only: Kind?) {
  for coin in coins {
    if only is some(kind) and kind != coin.kind { continue }
    if coin.fate == :stuck { paint_cross(brush, coin.center.place()) }
  }
}

fn paint_cross(brush: Brush, place: Vector) {
  for arm in [Vector(6, 6), Vector(6, -6)] { join(brush, [place - arm, place + arm], 3.5, alarm) }
}

pub fn paint_coins(brush: Brush, recording: Recording) {
  // No coin that has left the pig is left out.
  claim every landing in recording.landings {
    any paint_landing(_, painted, _, _) returned _ { identical(painted, landing) }
  }

  claim every coin in recording.trial.coins {
    if coin.is_loose() {
      any paint_coin(_, kind, center, _) returned _ {
        kind == coin.kind and identical(center, coin.center.place())
      }
    }
  }

  for order, landing in recording.landings {
    rest = resting_place(landing, recording.landings[..order], recording.trial.scene.jars)
    paint_landing(
      brush,
      landing,
      rest,
      F64(recording.trial.ticks - landing.tick) / F64(settling_ticks),
    )
  }

  for coin in recording.trial.coins {
    if coin.is_loose() {
      paint_coin(brush, coin.kind, coin.center.place(), coin.body.angle)
    }
  }
}

pub fn paint_countdowns(brush: Brush, coins: [Coin]) {
  // Each coin whose countdown is running has the seconds that are left written on it.
  claim every coin in coins {
    if coin.is_loose() and coin.watch.waited() > 0 {
      any write(_, text, center, _, _) returned _ {
        text == "{coin.watch.seconds_left()}" and identical(center, coin.center.place())
      }
    }
  }

  for coin in coins {
    if coin.is_loose() and coin.watch.waited() > 0 { paint_countdown(brush, coin) }
  }
}

fn paint_countdown(brush: Brush, coin: Coin) {
  center = coin.center.place()
  left = 1.0 - F64(coin.watch.waited()) / F64(countdown_length)
  ring(brush, center, coin.body.radius + 4.0, 4, alarm, part: left)
  disc(brush, center, coin.body.radius * 0.4 + 6.0, alarm)
  write(brush, "{coin.watch.seconds_left()}", center, coin.body.radius * 0.5 + 10.0, "white")
}

// Coins make two stacks in a jar, and lie scattered on the floor.
fn resting_place(landing: Landing, earlier: [Landing], jars: [Jar]) -> Vector {
  if jars.first_where(jar => landing.fate == :jar(jar.kind)) is some(jar) {
    below = earlier.count(other => other.fate == landing.fate)
    side = (jar.right - jar.left) * if below % 2 == 0 { -0.19 } else { 0.19 }
    return Vector(
      jar.middle() + side + F64(below * 2 % 5 - 2),
      floor_y - 16.0 - F64(below / 2) * 5.5,
    )
  }

  order = earlier.size
  radius = F64(landing.kind.diameter) / 2.0
  x = landing.place.x + F64(order * 37 % 61 - 30)
  Vector(x.clamp(radius, width - radius), floor_y + 8.0 + F64(order * 7 % 17))
}

fn paint_landing(brush: Brush, landing: Landing, rest: Vector, progress: F64) {
  if progress >= 1.0 {
    paint_flat_coin(brush, landing.kind, rest)
  } else if landing.fate == :stuck {
    // It fades from one place to the other, since a fall would take it through the rails.
    faded(brush, 1.0 - progress, () => paint_coin(brush, landing.kind, landing.place, 0.0))
    faded(brush, progress, () => paint_flat_coin(brush, landing.kind, rest))
  } else {
    eased = 1.0 - (1.0 - progress).powi(3)
    placed(brush, landing.place.toward(rest, eased), 0.0, () => {
      brush.scale(1, 1.0 - 0.72 * eased)
      paint_coin(brush, landing.kind, Vector {}, 0.0)
    })
  }
}

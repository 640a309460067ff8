// Notices that a coin is stuck, and counts down before giving up on it.
must only panic explicitly

import ./grid { Point, units_per_mm }
import ./physics { ticks_per_second }

// A coin is still while it stays this close to one spot.
const wiggle = 4 * units_per_mm

// These are in ticks. The pause keeps the countdown off a coin that's only turning round.
const pause = ticks_per_second * 3 / 4
pub const countdown_length = 3 * ticks_per_second

// After this long, the countdown runs even if the coin is moving, so that every trial ends. It's
// time enough for the slowest coin to roll the length of any level's ink.
const longest_roll = 300 * ticks_per_second
pub const longest_life = longest_roll + pause + countdown_length

pub type Watch { spot: Point, pub readonly age: Int, still_for: Int }
  claim 0 <= @still_for <= pause + countdown_length
  claim 0 <= @age <= longest_roll + @still_for

pub fn Watch.new(spot: Point) -> Watch {
  claim result.spot == spot and result.age == 0 and result.still_for == 0

  Watch { spot, age: 0, still_for: 0 }
}

// How many ticks of the countdown have passed. It shows whenever this is above zero.
pub fn Watch.waited(self) -> Int {
  claim (result > 0) == (@still_for * 4 > 3 * ticks_per_second)

  max(@still_for - pause, 0)
}

pub fn Watch.has_run_out(self) -> Bool {
  claim result == (@waited() >= 3 * ticks_per_second)

  @waited() == countdown_length
}

pub fn Watch.seconds_left(self) -> Int {
  claim result == 3 - @waited() / ticks_per_second

  (countdown_length - @waited()).ceil_div(ticks_per_second)
}

// What a tick that ends at `center` does to a watch. A coin is still while it stays within 4 mm of
// one spot, or once it has been out for 5 minutes. Any other move calls its countdown off.
pub spec fn Watch.has_seen(self, before: Watch, center: Point) -> Bool {
  has_strayed = center.squared_distance(before.spot) > (4 * units_per_mm) * (4 * units_per_mm)
  @age == before.age + 1
    and if has_strayed and @age <= 300 * ticks_per_second {
      @spot == center and @still_for == 0
    } else {
      @spot == before.spot and @still_for == before.still_for + 1
    }
}

pub fn Watch.tick(edit self, center: Point) {
  require not @has_run_out()
  claim @has_seen(old self, center)

  // No part of the countdown is ever skipped.
  claim @waited() <= old @waited() + 1

  @age += 1
  if center.squared_distance(@spot) > wiggle * wiggle and @age <= longest_roll {
    @spot = center
    @still_for = 0
  } else {
    @still_for += 1
  }
}

// How coins fall, bounce and roll. All of this is only a proposal, which clearance.stet may refuse.
must only panic explicitly

import ./clearance { thickness }
import ./currency { Kind }
import ./grid { Segment }
import ./vector { Vector }

pub const ticks_per_second = 240
const tick_seconds = 1.0 / F64(ticks_per_second)

// These are in millimeters and seconds. At the top speed, a tick's move is still short enough to
// be allowed.
const gravity = 1000.0
const top_speed = 780.0
const slowest_bounce = 170.0
const rolling_resistance = 7.0

const bounciness = 0.2
const grip = 0.8

// Drag gives each slope its own top speed, so that a long gentle rail keeps a coin slow.
const drag_per_mm = 0.004

// Coins ride this far off the rails, so that they still have room once they're rounded to the grid.
const cushion = 0.25

// A coin can climb out of a gap only if the far lip pushes it upward at least this steeply.
const least_lift = 0.45

// Coins that overlap by more than this are shoved apart. The shoves are short and few, so that a
// tick's move is still allowed.
const deepest_dent = 2.0
const shove_length = 0.15
const spreading_rounds = 8

pub data Body {
  radius: F64,
  place: Vector,
  last_clear_place: Vector,  // Where it goes back to, if it can't be pushed out of the rails.
  velocity: Vector = Vector {},
  spin: F64 = 0.0,  // The speed of its rim, clockwise.
  angle: F64 = 0.0,
  last_touch: Vector? = none,
  knock: F64 = 0.0,  // How fast it hit something in the latest tick.
}

pub fn Body.new(kind: Kind, place: Vector, velocity: Vector) -> Body {
  Body { radius: F64(kind.diameter) / 2.0, place, last_clear_place: place, velocity }
}

// Moves the bodies on by one tick.
pub fn step(edit bodies: [Body], solids: [Segment]) {
  for edit body in bodies { body.fly() }
  for i in 0..bodies.size {
    for j in 0..i {
      if overlap(bodies[i], bodies[j]) > 0.0 { (bodies[i], bodies[j]) = bump(bodies[i], bodies[j]) }
    }
  }

  for edit body in bodies { body.meet(solids, has_drag: true) }
  for _ in 0..spreading_rounds {
    if not spread(edit bodies, solids) { break }
  }
}

fn Body.fly(edit self) {
  @knock = 0.0
  @velocity.y += gravity * tick_seconds
  if @velocity.length() > top_speed { @velocity = @velocity.direction() * top_speed }
  @place += @velocity * tick_seconds
  @angle += @spin / @radius * tick_seconds
}

fn overlap(one: Body, other: Body) -> F64 {
  one.radius + other.radius - one.place.distance(other.place)
}

// Pushes two coins apart, with the lighter one giving way more.
fn bump(take one: Body, take other: Body) -> (Body, Body) {
  normal = (one.place - other.place).direction()
  share = other.radius.powi(2) / (one.radius.powi(2) + other.radius.powi(2))
  push = min(overlap(one, other), 0.5)
  one.place += normal * (push * share)
  other.place -= normal * (push * (1.0 - share))

  closing = max((other.velocity - one.velocity).dot(normal), 0.0)
  one.velocity += normal * (closing * (1.0 + bounciness) * share)
  other.velocity -= normal * (closing * (1.0 + bounciness) * (1.0 - share))
  one.knock = max(one.knock, closing)
  (one, other)
}

// A light coin that's held by a rail can't give way to a bump, so a heavy one would sink through
// it. This eases apart any two that are too deep in each other, whatever they weigh, and returns
// whether there were some.
fn spread(edit bodies: [Body], solids: [Segment]) -> Bool {
  var were_crowded = false
  for i in 0..bodies.size {
    for j in 0..i {
      if overlap(bodies[i], bodies[j]) <= deepest_dent { continue }
      normal = (bodies[i].place - bodies[j].place).direction()
      closing = max((bodies[j].velocity - bodies[i].velocity).dot(normal), 0.0)
      bodies[i].shove(normal, closing / 2.0, solids)
      bodies[j].shove(normal * -1.0, closing / 2.0, solids)
      were_crowded = true
    }
  }

  were_crowded
}

fn Body.shove(edit self, direction: Vector, speed: F64, solids: [Segment]) {
  @place += direction * shove_length
  @velocity += direction * speed
  @meet(solids, has_drag: false)
}

// How far its center is from the middle line of a rail that it's rolling on.
fn Body.riding_distance(self) -> F64 { @radius + F64(thickness) / 2.0 + cushion }

// Leaving one rail can push a coin into another, so this takes several rounds.
fn Body.meet(edit self, solids: [Segment], has_drag: Bool) {
  for round in 0..8 {
    solid = solids.min_by(solid => solid.distance(@place)) else return
    touch = solid.closest_to(@place)
    if touch.distance(@place) > @riding_distance() - 0.001 {
      @last_clear_place = @place
      return
    }

    normal = (@place - touch).direction()
    @place = touch + normal * @riding_distance()
    if @is_bridging(solid, touch) and normal.y < -least_lift { @ride_over(normal) }
    @rebound(normal)
    if has_drag and round == 0 { @drag() }
    @last_touch = touch
  }

  // It's wedged. The check would hold it back too, but the coins around it have to know that now.
  self = Body { ..self, place: @last_clear_place, velocity: Vector {}, spin: 0.0, knock: 0.0 }
}

// Whether the coin has just met the far lip of a gap that it doesn't fit through.
fn Body.is_bridging(self, solid: Segment, touch: Vector) -> Bool {
  span = (@last_touch else return false).distance(touch)
  to_end = min(touch.distance(solid.from.place()), touch.distance(solid.to.place()))
  to_end < 0.01 and F64(thickness) < span < 2.0 * @riding_distance()
}

// A real coin would jam in any gap that's over half its width, which leaves almost no width that
// sorts two coins. So in this game a rolling coin keeps its speed as it climbs the far lip.
fn Body.ride_over(edit self, normal: Vector) {
  @spin = min(@velocity.length(), @spin.abs()).copysign(@spin)
  @velocity = normal.turned() * @spin
}

fn Body.rebound(edit self, normal: Vector) {
  closing = -@velocity.dot(normal)
  if closing <= 0.0 { return }
  push = if closing > slowest_bounce { closing * (1.0 + bounciness) } else { closing }
  @knock = max(@knock, closing)

  // Friction changes the speed of a disc's rim twice as much as that of its center.
  slip = @velocity.dot(normal.turned()) - @spin
  friction = (slip / 3.0).clamp(-grip * push, grip * push)
  @velocity += normal * push - normal.turned() * friction
  @spin += 2.0 * friction
}

fn Body.drag(edit self) {
  speed = @velocity.length()
  lost = (rolling_resistance + drag_per_mm * speed * speed) * tick_seconds
  kept = if speed > lost { 1.0 - lost / speed } else { 0.0 }
  @velocity *= kept
  @spin *= kept
}

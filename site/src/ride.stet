// One ride down the hill. Gravity and the grooves do most of the steering.
import shading { Vec2, direction, mix, saturate, sin, smoothstep, vec2 }
import ./child { Body, SledKind }
import ./cocoa_stand
import ./day { tick_seconds }
import ./dice { Dice }
import ./hill
import ./mind { Impression, Level, RunId }
import ./snow { Cell, Snow }
import ./surface

const gravity: F32 = 11
const drag: F32 = 0.012

// A jump is pulled down harder than a slide is, so that it's a hop and not a flight.
const jump_gravity: F32 = 28

// `altitude` is measured from the ground under the snow, `air` from the top of the snow, and `rise`
// is how fast the sled is going up.
pub data Ride {
  run: RunId,
  altitude: F32? = none,
  air: F32 = 0,
  rise: F32 = 0,
  seconds: F32 = 0,
  air_seconds: F32 = 0,
  top_speed: F32 = 0,
  distance: F32 = 0,
}

pub type Outcome = sliding | stopped | spilled

pub fn Ride.is_airborne(self) -> Bool { @air > 0.25 }

// Sleds come nowhere near this, even off the deepest drift.
const wildest_measure: F32 = 100_000

pub fn Ride.is_sound(self) -> Bool {
  [@altitude else 0, @air, @rise.abs(), @seconds, @air_seconds, @top_speed, @distance].all(
    measure => 0 <= measure < wildest_measure
  )
}

// A sled throws snow no more than this many units above the rut that it comes from.
const tallest_bank = 6

// Wherever the snow has risen, it's hardly higher than some place that has given snow up. So the
// sides of a groove never grow into something that a sled would take for a bump.
spec fn builds_no_bump(before: Snow, after: Snow) -> Bool {
  every at, now in after.cells {
    now.units() <= before.cells[at].units() or any from, rut in before.cells {
      after.cells[from].units() < rut.units() and now.units() <= rut.units() + tallest_bank
    }
  }
}

// Moves the sled on by one tick. `stand` is where the cocoa stand is.
pub fn Ride.slide(
  edit self,
  edit body: Body,
  kind: SledKind,
  stand: Vec2,
  edit ground: Snow,
  edit dice: Dice,
) -> Outcome {
  claim snow.only_polished(old ground, ground)
  claim builds_no_bump(old ground, ground)

  // A ride only ends on the snow.
  claim result == :sliding or not @is_airborne()

  // Only a sled that's in the air throughout gets into the stand.
  claim if cocoa_stand.covers(stand, body.at) and not cocoa_stand.covers(stand, old body.at) {
    old @is_airborne() and @is_airborne()
  }

  if @seconds == 0 {
    body.velocity = direction(1.57 + dice.between(-0.9, 0.9)) * 5.5
  }

  if not @is_airborne() {
    body.velocity += pull(body, kind, ground) * tick_seconds
    body.velocity = slowed(body, kind, ground)
    carve(body, edit ground, edit dice)
  }

  from = body.at
  body.advance()
  speed = body.velocity.length()
  @seconds += tick_seconds
  @distance += speed * tick_seconds
  @top_speed = max(@top_speed, speed)

  // A sled that hits the stand never reaches the snow beyond its wall, so that can't throw it up.
  hits = cocoa_stand.is_hit(stand, from, body.at)
  jolt = if hits and not @is_airborne() {
    0
  } else {
    @follow_surface(surface.depth_at(ground, body.at))
  }

  if @is_airborne() { return :sliding }
  if hits {
    body.rebound(from)
    return :spilled
  }

  if dice.chance(spill_risk(jolt, speed, ground.cells[hill.cell_at(body.at)])) { return :spilled }
  if speed < 1.2 or @seconds > longest_ride { :stopped } else { :sliding }
}

// A sled that's still rocking in a hollow after this many seconds is given up on.
const longest_ride: F32 = 25

// Gravity pulls the sled downhill. The rider leans toward polish, and away from boot prints.
fn pull(body: Body, kind: SledKind, ground: Snow) -> Vec2 {
  slope = hill.gradient(body.at, at => hill.elevation(at) + surface.depth_at(ground, at))
  (ahead, side) = (body.at + body.heading * 1.5, body.heading.perpendicular())
  lean = surface.sample(ground, ahead + side, cell => allure(cell))
    - surface.sample(ground, ahead - side, cell => allure(cell))
  slope * -gravity + side * (lean * kind.grip * body.velocity.length() * 0.6)
}

// Leans away from something that's in the way, harder the closer it is.
pub fn swerve(edit body: Body, obstacle: Vec2, radius: F32) {
  (offset, side) = (obstacle - body.at, body.heading.perpendicular())
  (ahead, aside) = (offset.dot(body.heading), offset.dot(side))
  if not 0 < ahead < radius + 12 or aside.abs() > radius { return }
  turn = (if aside > 0 { F32(-1) } else { F32(1) }) * (2.2 - ahead / (radius + 12))
  body.velocity = body.velocity.rotate(direction(turn * tick_seconds))
}

fn allure(cell: Cell) -> F32 { surface.slickness(cell) - surface.roughness(cell) * 0.5 }

fn slowed(body: Body, kind: SledKind, ground: Snow) -> Vec2 {
  speed = body.velocity.length()

  // Riders drag their heels on the meadow, so as not to run off the end of it.
  braking = saturate((body.at.y - hill.foot + 7 + sin(body.at.x * 0.09 + 2) * 4) / 20) * 0.8
  friction = surface.sample(ground, body.at, cell => friction_of(cell)) * kind.friction + braking
  loss = min((friction * gravity + speed * speed * drag) * tick_seconds / max(speed, 0.1), 1)

  // A rider pumps through each turn, and so keeps most of their swing across the slope.
  swing_loss = loss * mix(0.15, 1, smoothstep(hill.foot - 35, hill.foot - 5, body.at.y))
  body.velocity * vec2(1 - swing_loss, 1 - loss)
}

fn friction_of(cell: Cell) -> F32 {
  mix(0.1, 0.02, surface.slickness(cell))
    + surface.powder(cell) * 0.04
    + surface.roughness(cell) * 0.1
}

// The runners press the loose snow down and plow some of it aside, unless the bank there is too
// high to throw it onto. Then they polish what's left.
fn carve(body: Body, edit ground: Snow, edit dice: Dice) {
  claim snow.only_polished(old ground, ground)
  claim builds_no_bump(old ground, ground)

  if not dice.chance(body.velocity.length() * tick_seconds * 1.6) { return }
  tail = body.at - body.heading * 1.2
  under = hill.cell_at(tail + dice.offset(0.6))
  if ground.cells[under].loose > 0 {
    aside = body.heading.perpendicular() * (if dice.chance(0.5) { 1.6 } else { -1.6 })
    bank = hill.cell_at(tail + aside)
    if ground.cells[bank].units() < ground.cells[under].units() + tallest_bank {
      ground.push(under, bank, 1)
    }

    ground.pack(under, 5)
  }

  // A sled that goes over a bump takes a little of it along, so bumps wear away. That's pressed
  // down where it lands, or the next sled would plow it off the cell that counts it as heaped.
  ahead = hill.cell_at(tail + body.heading * 4)
  if ground.cells[under].units() > ground.cells[ahead].units() + 25 {
    ground.push(under, ahead, 1)
    ground.pack(ahead, 1)
  }

  // The first sleds make the most difference.
  ground.polish(under, 38 - ground.cells[under].polish / 40)
}

// Keeps the sled on the snow, unless the snow drops away faster than the sled can fall. Returns how
// hard it has just landed, which is 0 if it hasn't.
fn Ride.follow_surface(edit self, depth: F32) -> F32 {
  (before, was_airborne) = (@altitude else depth, @is_airborne())
  @rise -= jump_gravity * tick_seconds
  altitude = max(before + @rise * tick_seconds, depth)
  (@altitude, @air) = (altitude, altitude - depth)
  jolt = if was_airborne and not @is_airborne() { max(-@rise, 0) } else { 0 }
  if @is_airborne() { @air_seconds += tick_seconds }
  if @air == 0 { @rise = min((depth - before) / tick_seconds, 12) }
  jolt
}

// The chance of coming off in this tick, from a hard landing or from hitting boot prints at speed.
fn spill_risk(jolt: F32, speed: F32, under: Cell) -> F32 {
  saturate((jolt - 8) * 0.06) + surface.roughness(under) * max(speed - 11, 0) * 0.004
}

// Speed and jumps make a ride both more fun and more frightening. A spill is only frightening.
pub fn Ride.impression(self, is_spill: Bool) -> Impression {
  fright = (@top_speed - 11.5) * 8 + @air_seconds * 40
  fun = @distance / max(@seconds, 1) * 3 + @distance * 0.15 + @air_seconds * 40
  if is_spill {
    return Impression { fright: level(fright + 25), fun: level(fun / 3), is_spill }
  }

  Impression { fright: level(fright), fun: level(fun) }
}

fn level(amount: F32) -> Level { amount.to_int_clamped(0, 100) }

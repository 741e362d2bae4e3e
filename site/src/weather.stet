// Falling snow, and what time does to the snow that's lying.
import bytes { Bytes }
import math { tau }
import shading { Vec2, direction, smoothstep, vec2 }
import ./day { tick_seconds }
import ./dice { Dice }
import ./hill
import ./snow { CellId, Snow, cell_count, columns, deepest_powder }

pub const flurry_radius: F32 = 20
const flurry_seconds: F32 = 7
pub const most_flurries = 12
const night_flakes: F32 = 640
const wind: Vec2 = vec2(1.6, 0.2)

// A flurry drifts with the wind, and snows on a circle around `at`.
pub data Flurry { at: Vec2, age: F32 = 0 }

// How hard it's snowing, from 0 to 1.
pub fn Flurry.strength(self) -> F32 {
  smoothstep(-0.2, 0.6, @age) * smoothstep(flurry_seconds, flurry_seconds - 2.5, @age)
}

// How hard it's snowing on the whole hill, from 0 to 1. It does each night, once everyone has gone.
pub fn snowfall(hour: F32) -> F32 { smoothstep(22, 24, hour) * smoothstep(31, 28, hour) }

pub type Weather { pub readonly flurries: List<Flurry> = [] }
pub Weather is Bytes

pub fn Weather.new() -> Weather { Weather {} }

pub fn Weather.is_sound(self) -> Bool {
  @flurries.size <= most_flurries and @flurries.all(flurry => {
    0 <= flurry.age < flurry_seconds and hill.is_on_hill(flurry.at - wind * flurry.age)
  })
}

// Starts a flurry, unless the sky is full or one has only just started close by.
pub fn Weather.send_flurry(edit self, at: Vec2) {
  if @flurries.size >= most_flurries { return }
  if @flurries.any(other => other.age < 1.5 and (other.at - at).length() < flurry_radius) { return }
  @flurries.push(Flurry { at })
}

pub fn Weather.step(edit self, tick: Size, edit ground: Snow, edit dice: Dice) {
  claim ground.fallen >= old ground.fallen and ground.heaped == old ground.heaped
  claim has_weathered(old ground, ground)

  for edit flurry in @flurries {
    flurry.at += wind * tick_seconds
    flurry.age += tick_seconds
    for _ in 0..(flurry.strength() * 90).to_int_clamped() {
      offset = direction(dice.roll() * F32(tau)) * (dice.roll().pow(0.62) * flurry_radius)
      if hill.has_cell_at(flurry.at + offset) {
        land(hill.cell_at(flurry.at + offset), edit ground)
      }
    }
  }

  @flurries.retain(flurry => flurry.age < flurry_seconds)

  // The night's snow lies evenly.
  for _ in 0..(snowfall(day.hour(tick)) * night_flakes).to_int_clamped() {
    land(snow.cell_in_turn(ground.fallen), edit ground)
  }

  for column in 0..columns { age(tick % snow.rows * columns + column, edit ground) }
}

// The weather makes no groove or stairway. It moves no snow that's lying, so each bump stays put.
spec fn has_weathered(before: Snow, after: Snow) -> Bool {
  every at in 0..cell_count {
    (was, now) = (before.cells[at], after.cells[at])
    now.units() >= was.units()
      and now.heaped == was.heaped
      and now.polish <= was.polish
      and now.tread <= was.tread
  }
}

// New snow hides the finish under it, and blurs it a little for good.
fn land(cell: CellId, edit ground: Snow) {
  claim has_weathered(old ground, ground)

  ground.fall(cell)
  ground.fade(cell, 45)
}

// The wind dulls whatever isn't being used, and deep snow settles under its own weight.
fn age(cell: CellId, edit ground: Snow) {
  claim has_weathered(old ground, ground)

  ground.fade(cell, 40)
  ground.pack(cell, max(ground.cells[cell].loose - deepest_powder, 0).ceil_div(2))
}

import shading { direction }
import ../day
import ../dice { Dice }
import ../shovel
import ../weather { Weather }
import ../world { World, run_until }

// Level snow, on which so many flurries have fallen at each of some places.
fn drifted(places: [Vec2], flurries: Size) -> Snow {
  var ground = Snow.new(12, 60), dice = Dice.new(1)
  for at in places {
    for _ in 0..flurries {
      var sky = Weather()
      sky.send_flurry(at)
      for tick in 0..day.ticks(7) { sky.step(tick, edit ground, edit dice) }
    }
  }

  ground
}

// The bank on each square, row by row.
pub fn all_banks(ground: Snow) -> List<Vec2> {
  banks = banks_of(ground)
  List.filled_by(columns * rows, square => banks.at(square % columns, square / columns))
}

// How much the light on each square is multiplied by.
fn gains(ground: Snow, hour: F32) -> List<F32> {
  all_banks(ground).map(bank => tint(bank, Light.new(hour, 0)).g)
}

fn square_at(at: Vec2) -> Size {
  (at.y / F32(square_size)).to_int_clamped(0, rows - 1) * columns
    + (at.x / F32(square_size)).to_int_clamped(0, columns - 1)
}

test "a drift is plainer the deeper it is, on both of its banks and at any hour" {
  set_time_limit(2m)
  depths = [0, 1, 2, 3, 6, 20, 60].map(flurries => drifted([vec2(117.5, 130)], flurries))
  for hour in [F32(8), 13, 17.5, 26.7] {
    lightest = depths.map(ground => gains(ground, hour).max() else 1)
    darkest = depths.map(ground => gains(ground, hour).min() else 1)
    expect lightest[0] == 1 == darkest[0] and lightest[3] > 1.3 and darkest[3] < 0.6
    for k in 1..depths.size {
      expect lightest[k] > lightest[k - 1] and darkest[k] < darkest[k - 1]
    }
  }
}

test "three flurries show wherever they're sent" (across: u8, down: u8) {
  at = hill.confine(vec2(F32(across) / 255 * hill.width, F32(down) / 255 * hill.height))
  shown = gains(drifted([at], 3), 13)
  var plain = 0
  for square, gain in shown {
    center = (vec2(F32(square % columns), F32(square / columns)) + 0.5) * F32(square_size)
    if center == hill.confine(center) and not 0.85 < gain < 1.15 { plain += 1 }
  }

  expect plain >= 10
}

test "a long ridge shows beside its middle, whichever way it runs" {
  set_time_limit(2m)
  (middle, along) = (vec2(160, 100), direction(F32(each(0..12)) * 0.262 + 0.44))
  shown = gains(drifted(List.filled_by(13, k => middle + along * F32(k * 12 - 72)), 1), 13)
  crossing =
    List.filled_by(17, k => shown[square_at(middle + along.perpendicular() * F32(k * 4 - 32))])
  expect (crossing.min() else 1) < 0.9
}

test "even the deepest drift has no edge, and leaves the snow well beyond its foot alone" {
  set_time_limit(2m)
  banks = all_banks(drifted([vec2(155, 100)], 100))
  for square, bank in banks[..banks.size - columns] {
    for next in [square + 1, square + columns] {
      expect (bank.length() - banks[next].length()).abs() < 0.5
    }
  }

  for k in 0..12 {
    expect banks[square_at(vec2(160, 100) + direction(F32(k)) * 44)].length() < 0.01
  }
}

test "no drift is drawn on an untouched hill, all week" {
  set_time_limit(10m)
  var world = World.new(1)
  for _ in 0..7 {
    for time in ["11:00", "14:00", "18:00", "2:40"] {
      run_until(edit world, time)
      expect all_banks(world.snow).all(bank => bank == Vec2.zero())
    }
  }
}

test "a bump isn't shaded as a drift too, and its trench is fainter than one flurry" {
  var ground = Snow.new(12, 60), dice = Dice.new(1)
  shovel.heap(vec2(145, 105), 10, edit ground, edit dice)
  expect (gains(ground, 13).min() else 0) > (gains(drifted([vec2(145, 105)], 1), 13).min() else 1)
}

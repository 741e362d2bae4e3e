// Tests that look for drifts in the page's picture.
import shading { Vec2, direction, vec2 }
import test_tabs
import ./day
import ./dice { Dice }
import ./draw/ground { shown }
import ./draw/light { Light }
import ./hill
import ./surface
import ./viewing { Viewing, brightness, spread, uncovered }
import ./world { World }

with test_tabs

// Sends flurries to a place, two seconds apart.
fn Viewing.send_flurries(edit self, at: Vec2, count: Size) {
  for _ in 0..count {
    @use(:flurry, at)
    @play(4, pace: :fast, draws: false)
  }

  @point_at(vec2(160, 2))
}

// How much lighter the picture is around a place than level snow with the same finish would be, in
// levels of 255. This is none if children are in the way.
pub fn lightening(view: Viewing, center: Vec2) -> Int? {
  world = view.world()
  now = Light.new(world.hour(), F32(world.tick) * day.tick_seconds)
  places =
    uncovered(view, List.filled_by(14, k => center + direction(F32(k) * 2.4) * (1.5 + F32(k) / 5)))
  if places.size < 3 { return none }
  places
    .map(at => {
      slickness = surface.sample(world.snow, at, cell => surface.slickness(cell))
      roughness = surface.sample(world.snow, at, cell => surface.roughness(cell))
      brightness(view.color_at(at)) - brightness(shown(at, slickness, roughness, now))
    })
    .sorted()[1]
}

// The same, along the bank of a drift that lies this way from its middle.
pub fn bank(view: Viewing, middle: Vec2, angle: F32) -> Int {
  levels = List
    .filled_by(5, k => middle + direction(angle + F32(k - 2) * 0.25) * 17)
    .filter_map(at => lightening(view, at))
    .sorted()
  expect levels.size >= 3
  levels[levels.size / 2]
}

// The light comes from the upper left.
pub const sunny: F32 = 3.58
pub const shaded: F32 = 0.44

test "three flurries leave a swell with a light bank and a dark one, by day, dusk and night" {
  set_time_limit(40m)
  var view = Viewing.open()
  view.play_until("12:20", draws: false)
  view.send_flurries(vec2(117.5, 130), 3)

  // The wind carries the flurries along as they snow.
  middle = vec2(122, 130.5)
  var banks = List<(Int, Int)>()
  for time in ["12:50", "17:30", "2:40"] {
    view.play_until(time)
    expect view.world().weather.flurries.is_empty()
    banks.push((bank(view, middle, sunny), bank(view, middle, shaded)))
  }

  expect banks.filter(((light, dark)) => light < 10 or dark > -15) == []
}

// The places from which sleds will be thrown, and spill as they land, in the next so many seconds.
fn spilling_jumps(take world: World, seconds: F32) -> List<Vec2> {
  var takeoffs = Map<Size, Vec2>(), found = List<Vec2>()
  for _ in 0..day.ticks(seconds) {
    world.step()
    flying = replace(edit takeoffs, Map())
    for child in world.crowd.children {
      takeoff = flying.get(child.number)
      if child.activity is :riding(ride) and ride.is_airborne() {
        takeoffs[child.number] = takeoff else child.body.at
      } else if child.activity is :fallen(_) and takeoff is some(at) {
        found.push(at)
      }
    }
  }

  found
}

// Whether a good part of the snow around a place is plainly lighter or darker than level snow.
fn has_relief(view: Viewing, at: Vec2) -> Bool {
  List
      .filled_by(12, k => at + direction(F32(k) * 2.4) * (5 + F32(k) * 1.5))
      .filter_map(place => lightening(view, place))
      .count(levels => levels.abs() > 12)
    >= 3
}

test "wherever flurries are sent, the snow that then throws sleds can be seen" {
  set_time_limit(40m)
  var view = Viewing.open(), dice = Dice.new(1)
  for bowl, time in ["10:00", "12:00", "14:00", "16:30"] {
    view.play_until(time, draws: false)
    target = vec2(hill.bowl_center(bowl), 120) + dice.offset(12)
    view.send_flurries(target, 3 + dice.below(6))
    view.play(12, pace: :fast)

    jumps = spilling_jumps(view.world(), 40).filter(at => (at - target).length() < 35)
    expect spread(jumps, 3).filter(at => not has_relief(view, at)) == []
  }
}

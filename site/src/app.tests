import shading { Vec2, vec2 }
import test_tabs { open_tab }
import ./hill
import ./runs
import ./scenery
import ./snow { Cell }
import ./surface
import ./viewing { Viewing, brightness }
import ./mind

with test_tabs

// Ten places, spread over the hill, whose snow passes a test and has nobody standing near it.
fn places_where(world: World, is_wanted: fn(Cell) -> Bool) -> List<Vec2> {
  var found = List<Vec2>()
  for id, cell in world.snow.cells {
    at = hill.center_of(id)
    if not is_wanted(cell) or at.y < hill.brow(at.x) + 8 or not 30 < at.x < 290 { continue }
    if world.crowd.children.all(child => (child.body.at - at).length() > 3.5) { found.push(at) }
  }

  expect found.size >= 10
  List.filled_by(10, k => found[k * found.size / 10])
}

test "a white hill stands under a blue sky, with its pines, their shadows and the cocoa stand" {
  set_time_limit(2m)
  var view = Viewing.open()
  view.play(1)
  (sky, snow) = (view.color_at(vec2(190, 20)), view.color_at(vec2(148, 105)))
  expect sky.b > sky.r + 50
  expect min(snow.r, min(snow.g, snow.b)) > 200

  pine = scenery.lone_pines[4]
  needles = view.color_at(pine.at - vec2(1, pine.height * 0.14))
  expect needles.g > needles.r + 20 and brightness(needles) < 120
  expect brightness(view.color_at(pine.at + vec2(5, 2.3))) + 15
    < brightness(view.color_at(pine.at + vec2(5, 8)))

  mug = view.color_at(view.twin.stand() - vec2(0, 10.4))
  expect mug.r > mug.g + 100
}

test "grooves are blue and paths are dull by day, and at dusk the grooves shine gold" {
  set_time_limit(10m)
  var view = Viewing.open()
  view.play(900)
  for at in places_where(view.twin, cell => surface.slickness(cell) > 0.85) {
    expect view.color_at(at).b > view.color_at(at).r + 40
  }

  for at in places_where(view.twin, cell => surface.roughness(cell) > 0.9) {
    expect brightness(view.color_at(at)) < 222 and view.color_at(at).b < view.color_at(at).r + 40
  }

  view.play(1600)
  for at in places_where(view.twin, cell => surface.slickness(cell) > 0.85) {
    expect view.color_at(at).r > 200 and view.color_at(at).r > view.color_at(at).b + 40
  }

  expect brightness(view.color_at(vec2(160, 120))) < 150
}

test "each child is drawn where they are, in a coat that shows their nerve, and so are the flags" {
  set_time_limit(4m)
  var view = Viewing.open()
  view.play(80)
  children = view.twin.crowd.children
  var reds = 0, blues = 0
  for child in children {
    if children.count(other => (other.body.at - child.body.at).length() < 4) > 1 { continue }
    if 28 < child.mind.nerve < 78 { continue }
    chest = child.body.at - vec2(0, if child.is_riding() { 0.6 } else { 1.3 })
    coat = view.color_at(chest + child.body.velocity * (day.tick_seconds / 2))
    if child.mind.nerve > 50 {
      expect coat.r > coat.b + 80
      reds += 1
    } else {
      expect coat.b > coat.r + 60
      blues += 1
    }
  }

  expect reds >= 3 and blues >= 3

  // A flag is red just when its start is blocked.
  for run in 0..mind.run_count {
    cloth = runs.flag(run) + vec2(0.6, -3.9)
    if children.any(child => (child.body.at - runs.flag(run) - vec2(0.6, -0.5)).length() < 2) {
      continue
    }

    expect (view.color_at(cloth).r > view.color_at(cloth).g) == view.twin.crowd.is_blocked(run)
  }
}

test "a browser with no GPU is told what it needs" {
  expect open_tab("/").is_visible("This page needs WebGPU.")
}

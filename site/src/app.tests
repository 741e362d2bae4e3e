import shading { Vec2, direction, fract, vec2 }
import test_tabs { css, open_tab, role, wait }
import ./child { Body }
import ./day
import ./draw/kid { Kid }
import ./draw/light { Light }
import ./draw/sky { stars }
import ./hill
import ./mind
import ./portrait
import ./runs
import ./scenery
import ./session { Session }
import ./snow { Cell }
import ./surface
import ./viewing { Viewing, brightness, is_unhidden, spread, uncovered }
import ./world { World }

with test_tabs

// Ten places, spread over the hill, whose snow passes a test and has nobody standing near it.
fn places_where(world: World, is_wanted: fn(Cell) -> Bool) -> List<Vec2> {
  var found = List<Vec2>()
  for id, cell in world.snow.cells {
    at = hill.center_of(id)
    if not is_wanted(cell) or at.y < hill.brow(at.x) + 8 or not 30 < at.x < 290 { continue }
    if world.crowd.children.all(child => (child.body.at - at).length() > 3.5) { found.push(at) }
  }

  spread(found, 10)
}

test "a white hill stands under a blue sky, with its pines, their shadows and the cocoa stand" {
  set_time_limit(16m)
  var view = Viewing.open()
  view.play(1)
  (sky, snow) = (view.color_at(vec2(190, 20)), view.color_at(vec2(148, 105)))
  expect sky.b > sky.r + 50
  expect min(snow.r, min(snow.g, snow.b)) > 200

  pine = scenery.lone_pines[4]
  needles = view.color_at(pine.at - vec2(1, pine.height * 0.14))
  expect needles.g > needles.r + 20 and brightness(needles) < 120
  expect brightness(view.color_at(pine.at + vec2(5, 2.3))) + 15
    < brightness(view.color_at(pine.at + vec2(5, 8)))

  mug = view.color_at(view.world().stand() - vec2(0, 10.4))
  expect mug.r > mug.g + 100
}

// Reaching these hours is slow, so the next three look at the frames of the test below them.
fn expect_spray(view: Viewing) {
  fast = view.world().crowd.children.filter(child => {
    child.activity is :riding(ride)
      and not ride.is_airborne()
      and child.body.velocity.length() > 16
      and is_unhidden(child.body.at, view.world(), except: child.number)
  })

  bodies = spread(fast, 12).map(child => child.body)
  behind = view.mean_brightness(bodies.map(body => body.at - body.heading * 2.8))
  ahead = view.mean_brightness(bodies.map(body => body.at + body.heading * 2.8))
  expect behind > ahead + 10
}

fn expect_lanterns(view: Viewing) {
  walkers = view.world().crowd.children.filter(child => {
    child.activity is :climbing | :leaving | :fetching_cocoa
      and 30 < child.body.at.x < 290
      and is_unhidden(child.body.at, view.world(), except: child.number, reach: 3.5)
  })

  for has_lantern in [true, false] {
    hands = spread(walkers.filter(child => Kid.of(child).has_lantern() == has_lantern), 5)
      .map(child => view.twin.place_of(child) + vec2(0.75, -0.8))
    expect (view.mean_brightness(hands) > 200) == has_lantern
  }
}

fn expect_moon_and_stars(view: Viewing) {
  world = view.world()
  light = Light.new(world.hour(), F32(world.tick) * day.tick_seconds)
  expect brightness(view.color_at(light.moon + vec2(-2.6, 1)))
    > brightness(view.color_at(light.moon + vec2(1.6, -0.7))) + 60

  found = spread(stars(light), 5)
  expect view.mean_brightness(found) > view.mean_brightness(found.map(at => at + vec2(1, 0))) + 40
}

test "grooves are blue and paths are dull by day, and at dusk the grooves, lights and stars shine" {
  set_time_limit(25m)
  var view = Viewing.open()
  view.play(240, pace: :fast)
  for at in places_where(view.world(), cell => surface.slickness(cell) > 0.85) {
    expect view.color_at(at).b > view.color_at(at).r + 40
  }

  for at in places_where(view.world(), cell => surface.roughness(cell) > 0.8) {
    expect brightness(view.color_at(at)) < 222 and view.color_at(at).b < view.color_at(at).r + 40
  }

  expect_spray(view)

  view.play(255, pace: :fast)
  for at in places_where(view.world(), cell => surface.slickness(cell) > 0.85) {
    expect view.color_at(at).r > 200 and view.color_at(at).r > view.color_at(at).b + 40
  }

  expect brightness(view.color_at(vec2(160, 120))) < 150

  // A lamp is lit, and so is the snow around it.
  lamp = scenery.lamps()[4]
  expect brightness(view.color_at(lamp - vec2(0, 6.9))) > 220
  beside = List.filled_by(10, k => lamp + vec2(F32(k % 2 * 2 - 1) * (2 + F32(k / 2) / 2), 0.5))
  pool = uncovered(view, beside).first() else panic("there are children all around the lamp")
  expect view.color_at(pool).r > view.color_at(vec2(160, 120)).r + 40

  expect_lanterns(view)
  expect_moon_and_stars(view)
}

test "each child is drawn where they are, in a coat that shows their nerve, and so are the flags" {
  set_time_limit(16m)
  var view = Viewing.open()
  view.play(40)
  children = view.world().crowd.children
  var reds = 0, blues = 0
  for child in children {
    if children.count(other => (other.body.at - child.body.at).length() < 4) > 1 { continue }
    if 28 < child.mind.nerve < 78 { continue }
    chest = child.body.at - vec2(0, if child.is_riding() { 0.6 } else { 1.3 })
    coat = view.color_at(chest + child.body.velocity * (day.tick_seconds / 2))
    if child.mind.nerve > 50 {
      expect coat.r > coat.b + 80
      reds += 1
    } else {
      expect coat.b > coat.r + 60
      blues += 1
    }
  }

  expect reds >= 3 and blues >= 3

  // A flag is red just when its start is blocked.
  for run in 0..mind.run_count {
    cloth = runs.flag(run) + vec2(0.6, -3.9)
    if children.any(child => (child.body.at - runs.flag(run) - vec2(0.6, -0.5)).length() < 2) {
      continue
    }

    expect (view.color_at(cloth).r > view.color_at(cloth).g) == view.world().is_blocked(run)
  }
}

test "runners leave twin lines, boots leave prints, and a walker's sled trails behind them" {
  set_time_limit(16m)
  var view = Viewing.open(draws_first_frame: true)
  view.play(1)

  var replay = Session.new(1), gliding = List<Body>(), prints = List<Vec2>()
  replay.pass(0, past => {
    for child in past.crowd.children {
      (body, pace) = (child.body, child.body.velocity.length() * day.tick_seconds)
      if not is_unhidden(body.at, view.world()) or body.at.y < hill.brow(body.at.x) + 9 { continue }
      if child.is_riding() { gliding.push(body) }
      if child.activity is :climbing and fract(body.paces) < pace { prints.push(body.footprint()) }
    }
  })

  (bodies, boots) = (spread(gliding, 15), spread(prints, 15))
  runners = bodies.map(body => body.at + body.heading.perpendicular() * 0.39)
  expect view.mean_brightness(runners) + 4 < view.mean_brightness(bodies.map(body => body.at))
  expect view.mean_brightness(boots) + 8 < view.mean_brightness(boots.map(at => at + vec2(1.5, 0)))

  walkers = view.world().crowd.children.filter(child => {
    child.sled.kind == :toboggan
      and child.activity is :climbing
      and 30 < child.body.at.x < 290
      and is_unhidden(child.body.at, view.world(), except: child.number)
      and child.body.heading.y < -0.5
  })

  for walker in spread(walkers, 5) {
    wood = view.color_at(walker.body.at + walker.body.heading * vec2(-1.9, -1.4))
    expect wood.r > wood.g > wood.b and wood.r > wood.b + 60
  }
}

test "the heading tells the time and counts the children, and a pause stops the clock" {
  set_time_limit(16m)
  var view = Viewing.open()
  view.play(25, pace: :fast, draws: false)
  (crowd, rides) = (view.world().crowd, view.world().history.rides())
  expect view.tab.texts(css(".clock")) == ["Day 1, 9:30"] and rides > 50
  expect view.tab.texts(css(".tally dd")) == ["{crowd.children.size}", "{crowd.arrived}", "{rides}"]

  view.tab.press("5")
  wait(6s)
  expect view.tab.texts(css(".clock")) == ["Day 1, 9:30"]
}

test "a bump and the cocoa stand appear where they're put" {
  set_time_limit(16m)
  var view = Viewing.open()
  view.play(1, pace: :paused)
  (bump, stand) = (vec2(140, 110), vec2(215, 112))
  (behind_bump, mug) = (bump + vec2(4, 1.5), stand - vec2(0, 10.4))
  before = view.color_at(behind_bump)
  expect view.color_at(mug).g > 150

  view.use(:bump, bump)
  view.play(1, pace: :paused)
  expect brightness(view.color_at(behind_bump)) + 20 < brightness(before)

  view.use(:cocoa, stand)
  expect view.tab.is_visible("Press where the cocoa stand should go.")
  view.play(1, pace: :paused)
  expect view.color_at(mug).r > view.color_at(mug).g + 100
}

test "a flurry has a cloud, falling flakes and a shadow, and the pointer has a ring" {
  set_time_limit(16m)
  var view = Viewing.open()
  view.play(1)
  center = vec2(146, 112)
  cloud = center + vec2(1.6, -26)
  before = view.color_at(cloud)
  view.use(:flurry, center)
  view.play(10)

  // Along a line under the cloud, the flakes are bright against the shaded snow.
  line = List.filled_by(40, k => brightness(view.color_at(center + vec2(F32(k) * 0.5 - 10, -3))))
  expect line.count(level => level > 235) >= 2 and line.count(level => level < 205) >= 15
  expect brightness(view.color_at(cloud)) + 25 < brightness(before)

  ring = List.filled_by(12, k => view.color_at(center + direction(1 + F32(k) * 0.09) * 20))
  expect ring.count(color => brightness(color) < 150) >= 4
}

test "zooming in enlarges the picture about its middle" {
  set_time_limit(16m)
  var view = Viewing.open()
  view.play(1, pace: :paused, draws: false)
  (pine, middle) = (scenery.lone_pines[4], vec2(160, 100))
  enlarged = middle + (pine.at - vec2(1, pine.height * 0.14) - middle) * 2
  view.tab.click("Zoom in")
  view.play(1, pace: :paused)
  expect view.color_at(enlarged).g > view.color_at(enlarged).r + 20
  expect brightness(view.color_at(enlarged)) < 120
}

test "holding a tool down uses it, but the first finger of a pinch doesn't" {
  set_time_limit(16m)
  var view = Viewing.open()
  view.play(1, pace: :paused, draws: false)
  view.tab.click("Cocoa")
  view.tab.finger_down(css("canvas"), 860.0, 448.0)
  wait(100ms)
  view.tab.finger_down(css("canvas"), 900.0, 448.0, finger: 2)
  wait(500ms)
  for finger in [1, 2] { view.tab.finger_up(finger: finger) }

  view.play(1, pace: :paused)
  mug = vec2(215, 112 - 10.4)
  expect view.color_at(mug).g > 150

  view.tab.finger_down(css("canvas"), 860.0, 448.0)
  view.play(5, pace: :paused)
  expect view.color_at(mug).r > view.color_at(mug).g + 100
}

test "a quick click uses the tool, even if the mouse is still moving" {
  set_time_limit(16m)
  var view = Viewing.open()
  view.play(1, pace: :paused, draws: false)
  view.tab.click("Cocoa")
  view.point_at(vec2(211, 112))
  view.tab.pointer_down()
  view.point_at(vec2(215, 112))
  view.tab.pointer_up()

  view.play(1, pace: :paused)
  mug = view.color_at(vec2(215, 112 - 10.4))
  expect mug.r > mug.g + 100
}

test "picking a child shows their card, and the camera closes in on them" {
  set_time_limit(16m)
  var view = Viewing.open()
  view.play(20, pace: :fast, draws: false)
  children = view.world().crowd.children
  picked = copy children.first_where(child => {
    child.is_riding()
      and child.mind.nerve > 75
      and 60 < child.body.at.y < 140
      and 80 < child.body.at.x < 240
      and children.count(other => (other.body.at - child.body.at).length() < 4) == 1
  }) else panic("no bold child is riding alone")

  view.tab.click("Pause")
  view.use(:look, picked.body.at - vec2(0, 1))
  view.play(25, pace: :paused)
  expect view.tab.texts(css("aside h2")) == [portrait.name_of(picked.number)]
  expect view.tab.texts(css(".doing")) == ["Riding {runs.name(picked.mind.choice else 0)}!"]
  expect view.tab.texts(css(".nerve")) == ["nerve {picked.mind.nerve}"]
  expect view.tab.count(css(".run-feared"))
    == picked.mind.beliefs.count(belief => belief.fright > picked.mind.nerve)

  coat = view.color_at(vec2(160, 98.5))
  expect coat.r > coat.b + 80

  view.tab.click("Stop following")
  wait(100ms)
  expect view.tab.count(css("aside")) == 0
}

// Opens the page, and follows someone who is at the top of the hill.
fn following_someone() -> Viewing {
  var view = Viewing.open()
  view.play(1, pace: :paused, draws: false)
  view.use(:look, runs.place_in_line(7, 3))
  view.play(15, pace: :paused, draws: false)
  expect view.tab.count(css("aside")) == 1
  view
}

test "the arrows leave a child who is being followed, as a drag does, but zooming doesn't" {
  set_time_limit(16m)
  view = following_someone()
  view.tab.press_in(css("canvas"), "-")
  wait(100ms)
  expect view.tab.count(css("aside")) == 1

  view.tab.press("right")
  wait(100ms)
  expect view.tab.count(css("aside")) == 0
}

test "the keyboard can find out which run each of the card's bars is for" {
  set_time_limit(16m)
  view = following_someone()
  view.tab.focus("Stop following")
  for run in 0..3 {
    view.tab.press("tab")
    wait(500ms)
    expect view.tab.texts(role(:tooltip)) == [runs.name(run)]
  }
}

test "whatever has a tooltip can take the focus" {
  set_time_limit(16m)
  view = following_someone()
  tips = view.tab.count(css("[data-tip]"))
  expect view.tab.count(css("[data-tip]:is(button, [tabindex='0'])")) == tips > mind.run_count
}

test "the keyboard can put the stand in a corner of the meadow, and a ring shows where it's aimed" {
  set_time_limit(16m)
  var view = Viewing.open()
  view.play(1, pace: :paused, draws: false)
  view.tab.press_in(css("canvas"), "4")

  // Each arrow goes a tenth of the window, from its middle.
  for key in ["left", "down"] {
    for _ in 0..4 { view.tab.press(key) }
  }

  view.tab.press("enter")
  view.play(1, pace: :paused)
  aim = vec2(32, 180)
  mug = view.color_at(aim - vec2(0, 10.4))
  expect mug.r > mug.g + 100

  ring = List.filled_by(12, k => view.color_at(aim + direction(1 + F32(k) * 0.09) * 7))
  expect ring.count(color => brightness(color) < 150) >= 4
}

test "the day carries on, and is drawn again, after the GPU is lost" {
  set_time_limit(16m)
  var view = Viewing.open()
  view.play(25, pace: :fast)
  view.tab.click("Pause")
  view.tab.lose_gpu(missing_for: 1s)
  wait(5s)
  view.play(1, pace: :paused)
  expect view.tab.texts(css(".clock")) == ["Day 1, 9:30"]
  expect view.color_at(vec2(190, 20)).b > 200
}

test "a browser with no GPU is told what it needs" {
  expect open_tab("/").is_visible("This page needs WebGPU.")
}

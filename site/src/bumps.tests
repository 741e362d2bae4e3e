// Tests that look for the viewer's bumps in the page's picture.
import shading { Vec2, direction, vec2 }
import test_tabs { TestColor, css, wait }
import ./dice { Dice }
import ./hill
import ./scenery
import ./snow { Cell }
import ./swells { bank, lightening, shaded, sunny }
import ./viewing { Viewing, brightness, is_unhidden, scale, uncovered }
import ./world { World, crossings }

with test_tabs

const bare_snow: Vec2 = vec2(145, 105)

// Places that are close to one, with the closest first.
fn around(center: Vec2) -> List<Vec2> {
  List
    .filled_by(45, k => center + vec2(F32(k % 5 - 2), F32(k / 5 - 4)) * 0.8)
    .sorted_by(at => (at - center).length())
}

// The middle one of three measures, so that one falling flake makes no difference.
fn typical(view: Viewing, places: [Vec2], measure: fn(TestColor) -> Int) -> Int? {
  found = uncovered(view, places)
  if found.size < 3 { return none }
  found.map(at => measure(view.color_at(at))).sorted()[1]
}

// Ice is colored, whether blue or gold, so it comes out low however bright it is.
fn whiteness(color: TestColor) -> Int { min(color.r, min(color.g, color.b)) }

// How white the open snow is at this hour, on a sunny slope that no test builds on.
fn open_whiteness(view: Viewing) -> Int {
  slope = List.filled_by(40, k => vec2(141 + F32(k % 4) * 2, 120 + F32(k / 4))).filter(at => {
    cell = view.world().snow.cells[hill.cell_at(at)]
    cell.polish + cell.tread < 100
  })

  typical(view, slope, whiteness) else panic("the open snow has been trampled")
}

// How a place stands out, in levels of 255. `whiter` compares its sunny side with the open snow,
// `sides` compares that side with the far one, and `shadow` with the darkest ground beyond it.
data Relief { whiter: Int, sides: Int, shadow: Int }

// This is none if children are in the way.
fn relief_at(view: Viewing, at: Vec2, open: Int) -> Relief? {
  // Nearer the crest, a mound faces the sun less.
  sunny_side = around(at + vec2(-3.2, -1)).filter(place => place.x < at.x - 3)
  lit = uncovered(view, sunny_side).map(place => view.color_at(place))
  if lit.size < 3 { return none }
  light = lit.map(brightness).sorted()[1]
  far = try typical(view, around(at + vec2(4, -0.5)), brightness)
  ray = try [F32(0.45), 0.65, 0.25, 0.85, 0.05]
    .map(angle => List.filled_by(3, k => at + direction(angle) * (6 + F32(k) * 1.2)))
    .first_where(places => uncovered(view, places).size == 3)
  Relief {
    whiter: lit.map(whiteness).sorted()[1] - open,
    sides: light - far,
    shadow: light - (try ray.map(place => brightness(view.color_at(place))).min()),
  }
}

// The ticket's yardstick is a bump on bare snow at 13:00, whose shadow was 65 levels deep.
fn Relief.is_mound(self) -> Bool { @whiter >= 5 and @sides >= 40 and @shadow > 65 }

pub fn expect_mounds(view: Viewing, places: [Vec2]) {
  open = open_whiteness(view)
  reliefs = places.filter_map(at => relief_at(view, at, open))
  expect reliefs.filter(relief => not relief.is_mound()) == []
  expect reliefs.size == places.size
}

// The colors on three rings around a place. They keep clear of the pointer's own ring.
pub fn surroundings(view: Viewing, at: Vec2) -> List<TestColor> {
  List.filled_by(
    36,
    k => view.color_at(at + direction(F32(k) * 0.524) * [F32(4), 7.2, 8.8][k / 12]),
  )
}

pub fn count_changed(before: [TestColor], after: [TestColor]) -> Int {
  List
    .filled_by(before.size, k => (whiteness(after[k]) - whiteness(before[k])).abs())
    .count(change => change > 20)
}

test "bumps on the grooves are plain at once, and still are at dusk and at night" {
  set_time_limit(160m)
  var view = Viewing.open()
  view.play_until("13:00", draws: false)
  for at in crossings { view.hold(:bump, at, 30, draws: false) }

  view.play(1, pace: :paused)
  expect_mounds(view, crossings)

  for time in ["13:30", "17:30", "2:40"] {
    view.play_until(time)
    expect_mounds(view, crossings)
  }
}

// Whether a line up the picture from a place leaves bright snow sharply for a dark fringe, and then
// comes out on bright snow again.
fn crosses_outline(view: Viewing, from: Vec2) -> Bool {
  levels = List.filled_by(32, k => brightness(view.color_at(from - vec2(0, 2 + F32(k) / 4))))
  for k in 2..levels.size - 6 {
    if levels[k] + 15 < min(levels[k - 2], levels[k + 6]) { return true }
  }

  false
}

test "a bump on bare snow is plain, has an outline, and casts a shadow beyond its foot" {
  set_time_limit(25m)
  var view = Viewing.open()
  view.play_until("13:00")
  beyond = bare_snow + vec2(6.5, 4)
  before = brightness(view.color_at(beyond))
  crest = [F32(-4), -2, 0].map(across => bare_snow + vec2(across, 0))
  expect not crest.any(at => crosses_outline(view, at))

  view.hold(:bump, bare_snow, 30)
  expect crest.all(at => crosses_outline(view, at))
  expect_mounds(view, [bare_snow])
  expect brightness(view.color_at(beyond)) + 50 < before
}

test "a bump that's built at dusk stands out from the gold groove" {
  set_time_limit(30m)
  var view = Viewing.open()
  view.play_until("17:30", draws: false)
  view.hold(:bump, crossings[0], 30)
  expect_mounds(view, [crossings[0]])
}

test "a click makes a mound, holding makes it bigger, and it rises before the viewer lets go" {
  set_time_limit(100m)
  var view = Viewing.open()
  view.play_until("13:00")
  level = surroundings(view, crossings[2])
  view.use(:bump, crossings[2])
  view.play(1, pace: :paused)
  expect_mounds(view, [crossings[2]])

  clicked = count_changed(level, surroundings(view, crossings[2]))
  view.hold(:bump, crossings[2], 30)
  expect count_changed(level, surroundings(view, crossings[2])) * 2 > clicked * 3

  other_level = surroundings(view, crossings[1])
  view.point_at(crossings[1])
  view.tab.pointer_down()
  view.play(4, pace: :paused)
  early = count_changed(other_level, surroundings(view, crossings[1]))
  view.play(10, pace: :paused)
  expect early >= 6 and count_changed(other_level, surroundings(view, crossings[1])) * 2 > early * 3
}

test "any press builds a bump, by mouse or finger, however brief it is and however far it slides" {
  set_time_limit(25m)
  var view = Viewing.open(), dice = Dice.new(3), built = List<Vec2>()
  view.play(1, pace: :paused, draws: false)
  for k in 0..12 {
    (is_finger, tenths, slide) = (k % 2 == 0, k / 2 % 2, [F32(0), 3, 15][k / 4])
    at = draw_empty_place(view.world(), built, edit dice)
    (x, y) = (F64(at.x) * scale, F64(at.y) * scale)
    if is_finger {
      view.tab.finger_down(css("canvas"), x - F64(slide) * scale, y)
      view.tab.finger_move(css("canvas"), x, y)
      wait(100ms * tenths)
      view.tab.finger_up()
    } else {
      view.point_at(at - vec2(slide, 0))
      view.tab.pointer_down()
      view.point_at(at)
      wait(100ms * tenths)
      view.tab.pointer_up()
    }

    wait(100ms)
    built.push(at)
  }

  view.point_at(vec2(160, 2))
  view.play(1, pace: :paused)
  expect_mounds(view, built)
}

type Surface = groove | stairway | bare

fn Surface.is_at(self, cell: Cell) -> Bool {
  match self {
    :groove => cell.polish > 550
    :stairway => cell.tread > 550
    :bare => cell.polish + cell.tread == 0
  }
}

// Draws a place on the hill's face that has this surface, and is well away from some others.
fn draw_place(world: World, surface: Surface, taken: [Vec2], edit dice: Dice) -> Vec2 {
  avoided = taken + scenery.lone_pines.map(pine => pine.at) + [world.stand(), vec2(144, 124)]
  for _ in 0..99_999 {
    at = vec2(dice.between(22, hill.width - 22), dice.between(50, hill.foot - 8))
    if at.y < hill.brow(at.x) + 12 or avoided.any(other => (other - at).length() < 20) { continue }
    if surface.is_at(world.snow.cells[hill.cell_at(at)]) { return at }
  }

  panic("there's no more room on a {surface.name}")
}

// Draws a place on bare snow, where no child would be in the way of measuring a mound.
fn draw_empty_place(world: World, taken: [Vec2], edit dice: Dice) -> Vec2 {
  loop {
    at = draw_place(world, :bare, taken, edit dice)
    if world.crowd.children.all(child => (child.body.at - at).length() > 8) { return at }
  }
}

test "a bump of any size is plain on any surface, at every hour from then on" {
  set_time_limit(160m)
  var view = Viewing.open(), dice = Dice.new(1), built = List<Vec2>()
  for time in ["11:00", "16:20", "18:10", "2:40"] {
    view.play_until(time, draws: false)
    for surface in Surface.all {
      at = draw_place(view.world(), surface, built, edit dice)
      view.hold(:bump, at, if built.size % 2 == 0 { 1 } else { 15 }, draws: false)
      built.push(at)
    }

    view.play(1, pace: :paused)

    // The crowd on a stairway can be too thick to measure through, but it has gone by night.
    open = open_whiteness(view)
    reliefs = built.filter_map(at => relief_at(view, at, open))
    expect reliefs.filter(relief => not relief.is_mound()) == []
    expect reliefs.size >= if time == "2:40" { built.size } else { built.size * 2 / 3 }
  }

  view.play_until("8:10")
  expect_mounds(view, built)
}

test "no groove, crossing or stairway of an untouched hill looks like a mound" {
  set_time_limit(40m)
  var view = Viewing.open(), dice = Dice.new(2)
  for time in ["13:00", "17:30", "2:40"] {
    view.play_until(time)
    places = crossings
      + List.filled_by(12, k => draw_place(view.world(), Surface.all[k % 2], [], edit dice))
    open = open_whiteness(view)
    reliefs = places.filter_map(at => relief_at(view, at, open))
    expect reliefs.size >= 8 and reliefs.filter(relief => relief.is_mound()) == []
  }
}

// Whether no child is in the way of looking for an outline from a place.
fn is_line_clear(view: Viewing, from: Vec2) -> Bool {
  [F32(1), 5, 9].all(up => is_unhidden(from - vec2(0, up), view.world()))
}

test "a deep drift and a bump on top of it both show, and only the bump has an outline and a shadow" {
  set_time_limit(25m)
  var view = Viewing.open()

  // Hurried, the flurries last for 30 and 60 seconds.
  (tenths, least_units, bump_tenths) = each((60, 400, 10), (120, 500, 1))
  view.hold(:flurry, vec2(200, 178), tenths, pace: :fast, draws: false)
  view.play(20, pace: :fast, draws: false)
  top = vec2(205, 179)
  expect view.world().snow.cells[hill.cell_at(top)].units() > least_units

  // These lines go up across the crest and the rim, where sleds keep coming to rest.
  crest = [F32(-2), 0].map(across => top + vec2(across, 0))
  rim = List.filled_by(9, k => top + vec2(F32(k) * 4 - 16, -12))
  while not (crest.all(at => is_line_clear(view, at)) and rim.any(at => is_line_clear(view, at))) {
    view.play(1, pace: :fast, draws: false)
  }

  view.play(1, pace: :paused)
  expect not (crest + rim).any(at => is_line_clear(view, at) and crosses_outline(view, at))
  level = surroundings(view, top).map(brightness)

  view.hold(:bump, top, bump_tenths)
  expect_mounds(view, [top])
  expect crest.all(at => crosses_outline(view, at))

  // These are on the two outer rings, on the side that's away from the sun.
  shadowed = surroundings(view, top).map(brightness)
  expect [13, 14, 25, 26].any(k => shadowed[k] + 30 < level[k])
  expect bank(view, top, sunny) >= 10 and bank(view, top, shaded) <= -40

  // If the drift cast a shadow, it would lie on the level snow beyond the dark bank.
  expect (lightening(view, top + direction(shaded) * 43) else 99).abs() < 8
}

test "a bump shows through the pines and the cocoa stand that are in front of it" {
  set_time_limit(16m)
  var view = Viewing.open()
  view.play(1, pace: :paused)
  pine = scenery.lone_pines[4]
  for at in [
    pine.at - vec2(0, 4),
    view.world().stand() - vec2(0, 4),
    vec2(3, 125),
    vec2(317, 140),
  ] {
    face = List.filled_by(9, k => at + vec2(F32(k % 3) - 2, F32(k / 3) - 1) * 0.8)
    before = face.sum(place => whiteness(view.color_at(place))) / 9
    view.hold(:bump, at, 10)
    after = face.sum(place => whiteness(view.color_at(place))) / 9
    expect after > 170 and after > before + 45
  }
}

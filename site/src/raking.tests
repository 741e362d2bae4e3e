// Tests that use the rake on the page, and look at what it leaves.
import shading { Vec2, direction, vec2 }
import test_tabs { TestColor, css, wait }
import ./bumps { count_changed, expect_mounds, surroundings }
import ./controls { Pace }
import ./keeper { chosen, saved_in, session_at, viewing_of }
import ./rake { is_as_level }
import ./session { Session }
import ./surface
import ./viewing { Viewing, brightness, difference }
import ./world { is_same_hill }

with test_tabs

pub const place: Vec2 = vec2(185, 132)

// Noon, with a bump that was held for two seconds.
pub fn bumped() -> Session {
  var session = session_at("12:00")
  session.hold(:bump, place, 2.25)
  session
}

// The heaped snow that the page has, once it has had time to save.
pub fn heaped_in(view: Viewing) -> Int {
  wait(2s)
  saved_in(view.tab).session.world.snow.heaped
}

// These spiral out over a bump's mound, its outline, its shadow and its trench.
fn spot(middle: Vec2, k: Size) -> Vec2 { middle + direction(F32(k) * 2.4) * (1 + F32(k) * 0.3) }

fn looks(view: Viewing, at: Vec2) -> List<TestColor> {
  List.filled_by(40, k => view.color_at(spot(at, k)))
}

fn differences(before: [TestColor], after: [TestColor]) -> List<Int> {
  List.filled_by(before.size, k => difference(before[k], after[k]))
}

test "a raked bump leaves the picture as it was, with its neighbor still there, and can be rebuilt" {
  set_time_limit(30m)
  var view = viewing_of(session_at("12:00"))
  other = vec2(215, 132)
  view.play(1, pace: :paused)
  untouched = [place, other].map(at => looks(view, at))
  view.hold(:bump, place, 20, draws: false)
  view.hold(:bump, other, 20)
  built = [place, other].map(at => looks(view, at))
  expect differences(untouched[0], built[0]).count(levels => levels > 30) >= 15

  view.hold(:rake, place, 20)
  expect differences(untouched[0], looks(view, place)).filter(levels => levels > 15) == []

  // The first trench's faint shading reached the near edge of the second's, and has gone from
  // there.
  changes = differences(built[1], looks(view, other))
  for k, levels in changes {
    expect levels <= 4 or (spot(other, k).x < other.x - 5 and levels < 20)
  }

  // The last bump on the hill goes from the picture too.
  view.hold(:rake, other, 20)
  expect differences(untouched[1], looks(view, other)).filter(levels => levels > 15) == []

  view.hold(:bump, place, 20)
  expect differences(built[0], looks(view, place)).filter(levels => levels > 20) == []
}

test "a click leaves a plainly lower mound in a ring of 13 units, and four more leave none" {
  set_time_limit(25m)
  var view = viewing_of(bumped())
  view.play(1, pace: :paused)
  built = surroundings(view, place)
  view.use(:rake, place)
  view.play(1, pace: :paused)
  expect view.tab.is_visible("Press and hold on a bump or a drift to rake it away.")
  expect_mounds(view, [place])
  expect count_changed(built, surroundings(view, place)) >= 4
  ring = List.filled_by(12, k => view.color_at(place + direction(F32(k) * 0.09) * 13))
  expect ring.count(color => brightness(color) < 150) >= 4

  for _ in 0..4 {
    expect heaped_in(view) > 0
    view.use(:rake, place)
  }

  expect heaped_in(view) == 0
}

test "the keyboard chooses the rake with 8, and five presses of Enter get rid of a bump" {
  set_time_limit(16m)
  var session = session_at("12:00")

  // Each arrow goes a tenth of the window, from its middle.
  session.hold(:bump, vec2(192, 140), 2.25)
  view = viewing_of(session)
  for key in ["8", "right", "down", "down"] { view.tab.press_in(css("canvas"), key) }
  expect chosen(view.tab) == ["Rake", "Pause"]
  for _ in 0..5 {
    expect heaped_in(view) > 0
    view.tab.press("enter")
  }

  expect heaped_in(view) == 0
}

test "the rake works at the same rate whether paused or hurried" {
  set_time_limit(16m)
  var view = viewing_of(bumped())
  pace = each(:paused, Pace.fast)
  built = view.world().snow.heaped
  view.hold(:rake, place, 6, pace: pace, draws: false)
  expect built * 30 / 100 < heaped_in(view) < built * 40 / 100

  view.hold(:rake, place, 8, pace: pace, draws: false)
  expect heaped_in(view) == 0
}

test "five seconds on a groove, a stairway and open snow change nothing on the hill" {
  set_time_limit(16m)
  one_o_clock = session_at("13:00")
  var view = viewing_of(one_o_clock)
  (groove, stairway, open) = (vec2(183, 132), vec2(165, 132), vec2(145, 105))
  ground = one_o_clock.world.snow
  expect surface.sample(ground, groove, cell => surface.slickness(cell)) > 0.5
  expect surface.sample(ground, stairway, cell => surface.roughness(cell)) > 0.5
  for at in [groove, stairway, open] { view.hold(:rake, at, 50, draws: false) }

  wait(2s)
  expect is_same_hill(saved_in(view.tab).session.world, one_o_clock.world)
}

test "a raked bump is still gone after a reload, and a tab that stands still rakes nothing" {
  set_time_limit(16m)
  noon = session_at("12:00")
  var first = viewing_of(noon)
  first.hold(:bump, place, 20, draws: false)
  built = heaped_in(first)
  var second = Viewing.open()
  wait(300ms)
  first.hold(:rake, place, 20, draws: false)
  first.play(1, pace: :paused)
  expect_mounds(first, [place])
  expect heaped_in(second) == built > 0

  second.hold(:rake, place, 20, draws: false)
  wait(2s)
  second.tab.reload()
  expect heaped_in(second) == 0
  expect is_as_level(saved_in(second.tab).session.world.snow, noon.world.snow)
}

import shading { vec2 }
import test_tabs { css, wait }
import ./keeper { chosen, heading, heading_for, not_saving, saved_in, session_at, viewing_of }
import ./viewing { Viewing, brightness }

with test_tabs

pub const standing_still = "The hill is open in another tab, so it stands still here."

test "the tab that was opened last keeps the hill, until the other goes on in its turn" {
  set_time_limit(16m)
  bump = vec2(148, 105)
  var first = viewing_of(session_at("13:00"))
  first.play(20, draws: false)
  first.play(20, pace: :paused, draws: false)
  var second = Viewing { ..Viewing.open(), twin: first.twin }
  wait(300ms)
  expect heading(second.tab) == heading_for(first.twin)
  expect first.tab.is_visible(standing_still) and not second.tab.is_visible(standing_still)

  second.use(:bump, bump)
  wait(2s)

  // Nothing that's done in the first moves its hill, or reaches the save.
  var ignored = copy first
  ignored.use(:bump, bump)
  ignored.use(:cocoa, vec2(215, 112))
  ignored.play(70)
  (shadow, mug) = (bump + vec2(4, 1.5), vec2(215, 112 - 10.4))
  unshaded = first.color_at(shadow)
  expect heading(first.tab) == heading_for(first.twin) and first.color_at(mug).g > 100
  first.tab.hide()
  wait(1s)
  second.tab.reload()
  wait(2s)
  expect saved_in(second.tab).session == second.twin

  first.tab.show()
  first.tab.click("Go on here")
  wait(300ms)
  expect second.tab.is_visible(standing_still) and not first.tab.is_visible(standing_still)
  expect chosen(first.tab) == ["Bump", "Pause"]
  first.twin = second.twin
  first.play(1, pace: :paused)
  expect brightness(first.color_at(shadow)) + 20 < brightness(unshaded)

  // Both are told to play, and then the one that stands still is closed.
  second.tab.press("7")
  first.play(20, draws: false)
  first.play(20, pace: :paused, draws: false)
  expect heading(second.tab) == heading_for(second.twin)
  second.tab.close()
  wait(1s)
  expect saved_in(first.tab).session == first.twin
}

test "a tab that was playing writes nothing more once another has opened" {
  set_time_limit(16m)
  var first = Viewing.open()
  first.play(30, draws: false)
  second = Viewing.open()
  second.tab.hide()
  wait(1s)
  before = saved_in(second.tab)
  wait(11s)
  first.tab.hide()
  first.tab.close()
  wait(1s)
  expect saved_in(second.tab) == before and before.session.world.tick < first.world().tick
}

test "a second tab takes over though the browser is full, and the first keeps an unsaved hill" {
  set_time_limit(16m)
  var first = Viewing.open()
  first.tab.set_storage_full(true)
  first.play(20, pace: :fast, draws: false)
  first.play(10, pace: :paused, draws: false)
  expect first.tab.is_visible(not_saving) and first.tab.stored_file("hill") is none

  second = Viewing.open()
  second.tab.set_storage_full(true)
  wait(300ms)
  expect first.tab.texts(css(".notice span")) == [standing_still]

  first.tab.click("Go on here")
  wait(300ms)
  expect second.tab.is_visible(standing_still) and heading(first.tab) == heading_for(first.twin)
}

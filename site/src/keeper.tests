import shading { Vec2, vec2 }
import test_tabs { BrowserTab, css, open_blank_tab, role, wait }
import ./controls { Tool }
import ./day
import ./draw/tracks { print_place }
import ./hill
import ./hill_file { file_of, pass_until, photograph }
import ./soundness { Forgery, forged_file }
import ./viewing { Viewing, difference, is_unhidden }
import ./world { is_same_hill }

with test_tabs

// The hill that a tab's browser has saved.
pub fn saved_in(tab: BrowserTab) -> Save {
  hill_file.read((tab.stored_file(save_key) else panic("nothing is saved")).body)
}

pub fn heading(tab: BrowserTab) -> List<Text> { tab.texts(css(".clock, .tally dd")) }

pub fn heading_for(session: Session) -> List<Text> {
  world = session.world
  counts = [world.crowd.children.size, world.crowd.arrived, world.history.rides()]
  ["Day {day.number(world.tick)}, {day.clock(world.tick)}"] + counts.map(it => it.with_commas())
}

pub fn chosen(tab: BrowserTab) -> List<Text> {
  ["Look", "Bump", "Flurry", "Cocoa", "Rake", "Pause", "Play", "Hurry"]
    .filter(label => tab.attribute(role(:button, label), "aria-pressed") == "true")
    .map(label => copy label)
}

// Opens the page on a hill that's already saved, which is quicker than playing up to it.
pub fn viewing_of(session: Session, is_paused: Bool = true) -> Viewing {
  var view = Viewing.open()
  reload_with(view.tab, hill_file.write(Save { session, is_paused }))
  view.twin = session
  view
}

// The page is paused and has saved first, so that it has nothing to write over the file as it goes.
pub fn reload_with(tab: BrowserTab, file: [u8]) {
  tab.press("5")
  wait(2s)
  tab.store_file(save_key, file)
  tab.reload()
  wait(300ms)
}

pub fn session_at(time: Str, day_number: Int = 1) -> Session {
  var played = Session.new(1)
  played.pass(0, _ => {})
  while day.number(played.world.tick) < day_number {
    played.pass(1, _ => {})
  }

  pass_until(edit played, time)
  played
}

// Files that have to be refused: two that aren't hills, two that are damaged and four that are
// against the rules.
pub fn bad_files() -> List<List<u8>> {
  good = file_of(Session.new(1))
  var changed = copy good
  changed[good.size / 3] ^= 1
  [List<u8>(), photograph, good[..good.size / 2], changed]
    + [Forgery.snow_short, :shared_sled, :beyond_nerve, :far_off].map(kind => forged_file(kind))
}

test "a paused hill comes back with all that was built on it, even a week later" {
  set_time_limit(25m)
  var view = Viewing.open()
  (bump, drift, stand) = (vec2(185, 132), vec2(117.5, 130), vec2(240, 180))
  view.play_until("12:00", draws: false)
  view.hold(:bump, bump, 20, pace: :normal, draws: false)
  for _ in 0..3 {
    view.use(:flurry, drift)
    view.play(20, draws: false)
  }

  view.use(:cocoa, stand)
  view.play_until("13:00", draws: false)
  view.point_at(vec2(160, 2))
  view.play(20, pace: :paused)
  expect is_same_hill(saved_in(view.tab).session.world, view.world())

  // Only the thin lines are lost, and none of these has any.
  coats = viewing.spread(
    view.world().crowd.children.filter(child => child.activity is :queueing(_)),
    4,
  ).map(child => child.body.at - vec2(0, 1.3))
  places = coats + [bump - vec2(3, 2), bump + vec2(3, -2), stand - vec2(0, 10.4)]
  before = places.map(at => view.color_at(at))

  view.tab.close()
  wait(24h * 7)
  view = Viewing { ..Viewing.open(), twin: view.twin }
  wait(1s)
  expect heading(view.tab) == heading_for(view.twin) and chosen(view.tab) == ["Bump", "Pause"]
  view.play(1, pace: :paused)
  for index, at in places { expect difference(view.color_at(at), before[index]) <= 2 }

  heaped = view.world().snow.heaped
  view.use(:bump, vec2(140, 110))
  wait(2s)
  expect is_same_hill(saved_in(view.tab).session.world, view.world())
  expect view.world().snow.heaped > heaped

  // The page goes on from there just as the twin does, which was never closed.
  view.tab.reload()
  wait(1s)
  view.play_until("13:30", draws: false)
  wait(2s)
  expect is_same_hill(saved_in(view.tab).session.world, view.world())
}

test "a reopened hill shows boot prints where children have just walked" {
  set_time_limit(16m)
  view = viewing_of(session_at("9:10"))

  // The prints go on in the first frame.
  view.tab.set_gpu_drawing(true)
  view.tab.reload()
  wait(100ms)
  var prints = List<Vec2>()
  for id, cell in view.world().snow.cells {
    at = hill.center_of(id)
    if cell.tread < 26 or not 30 < at.x < 290 or not is_unhidden(at, view.world()) { continue }
    if view.world().snow.cells[id + 2].tread == 0 { prints.push(print_place(id)) }
  }

  boots = viewing.spread(prints, 15)
  expect view.mean_brightness(boots) + 8 < view.mean_brightness(boots.map(at => at + vec2(2, 0)))
}

test "the save is never 10 seconds behind, and is up to date as soon as the tab is hidden" {
  set_time_limit(16m)
  var view = Viewing.open(), ticks = List<Size>()
  for second in 0..25 {
    view.play(10, pace: if second < 20 { :normal } else { :fast }, draws: false)
    ticks.push(view.world().tick)
    expect saved_in(view.tab).session.world.tick >= ticks[max(second - 9, 0)] - day.ticks(1)
  }

  view.tab.click("Flurry")
  view.tab.hide()
  expect saved_in(view.tab) == Save { session: view.twin, is_paused: false }

  // A hurried hill opens playing, with the first tool.
  view.tab.show()
  view.tab.reload()
  wait(300ms)
  expect chosen(view.tab) == ["Bump", "Play"]
  expect view.tab.texts(css(".clock")) == [heading_for(view.twin)[0]]
}

test "each tool's work is saved within 2 seconds, and so is going on from a pause" {
  set_time_limit(16m)
  var view = Viewing.open()
  view.play(20, pace: :paused, draws: false)
  for tool in [Tool.bump, :flurry, :cocoa, :rake] {
    view.use(tool, vec2(140, 110))
    wait(2s)
    expect saved_in(view.tab) == Save { session: view.twin, is_paused: true }
  }

  view.play(20, draws: false)
  expect not saved_in(view.tab).is_paused
}

test "if the browser's own save can't be read, the page says so and begins Day 1" {
  set_time_limit(16m)
  view = Viewing.open()
  wait(300ms)
  expect view.tab.count(css(".toast")) == 0
  for file in bad_files() {
    reload_with(view.tab, file)
    expect view.tab.is_visible("The saved hill couldn't be read, so a fresh one has begun.")
    expect view.tab.texts(css(".clock")) == ["Day 1, 9:00"] and chosen(view.tab) == ["Bump", "Play"]
    wait(1s)
    expect saved_in(view.tab).session.world.tick < day.ticks(6)
  }
}

pub const not_saving = "This hill isn't being saved, because the browser is full or won't allow it."

test "while the browser is full the hill plays on with a notice, and the last good save stays" {
  set_time_limit(16m)
  noon = session_at("12:00")
  var view = viewing_of(noon)
  view.tab.set_storage_full(true)
  view.play(100, draws: false)
  expect view.tab.is_visible(not_saving) and heading(view.tab) == heading_for(view.twin)
  expect saved_in(view.tab).session == noon

  view.tab.reload()
  wait(1s)
  expect heading(view.tab) == heading_for(noon)

  // It goes on trying even though nothing changes.
  view.twin = noon
  view.play(30, draws: false)
  view.play(70, pace: :paused, draws: false)
  expect view.tab.is_visible(not_saving)
  view.tab.set_storage_full(false)
  wait(6s)
  expect not view.tab.is_visible(not_saving) and saved_in(view.tab).session == view.twin
}

// A browser that refuses to hand over its save, until it's told what to answer.
pub data StubbornSaves { answer: Saves.fetch = :refused }

pub StubbornSaves is Saves {
  fn fetch(self) -> Saves.fetch { copy @answer }
}

pub const not_read =
  "This hill isn't being saved, because the browser couldn't read what it has saved before."

test "a save that the browser won't hand over is left alone, until it's known to be no good"
    with Saves = StubbornSaves {} {
  set_time_limit(16m)
  var view = Viewing.open()
  view.play(10, draws: false)
  expect view.tab.is_visible(not_read) and heading(view.tab) == heading_for(view.twin)

  Saves.answer = :found(file_of(session_at("9:30")))
  view.play(70, pace: :paused, draws: false)
  view.tab.hide()
  view.tab.show()
  expect view.tab.is_visible(not_read) and view.tab.stored_file(save_key) is none

  Saves.answer = each(:missing, :found(photograph))
  wait(11s)
  expect not view.tab.is_visible(not_read) and saved_in(view.tab).session == view.twin
}

test "a browser that can't show the hill saves none" {
  plain = open_blank_tab()
  plain.visit("/")
  wait(20s)
  expect plain.is_visible("This page needs WebGPU.") and plain.stored_file(save_key) is none
}

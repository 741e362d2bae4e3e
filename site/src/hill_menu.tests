import shading { vec2 }
import test_tabs { BrowserTab, css, role, wait }
import ./camera { Camera }
import ./hill_file { file_from_before_the_rake, file_of }
import ./keeper {
  StubbornSaves, bad_files, not_read, chosen, heading, heading_for, not_saving, reload_with,
  saved_in, session_at, viewing_of,
}
import ./raking { bumped, heaped_in, place }
import ./tab_lock { standing_still }
import ./viewing { Viewing, difference }
import ./world { World }

with test_tabs

fn pick(tab: BrowserTab, item: Str) {
  tab.click(role(:button, "Hill"))
  tab.click(role(:menuitem, item))
}

fn open_file(tab: BrowserTab, contents: [u8]) {
  tab.add_file("chosen.hill", hill_file.content_type, contents)
  tab.type(css("input[type=file]"), "chosen.hill")
  wait(100ms)
}

fn answer(tab: BrowserTab, button: Str) {
  wait(600ms)
  tab.click(css("dialog button", text: button))
  wait(200ms)
}

fn nerves(world: World) -> List<Int> {
  world.crowd.children[..50].map(child => Int(child.mind.nerve))
}

// Day 2, with a bump, a flurry and the stand moved.
fn lived_in() -> Session {
  var session = session_at("10:00", day_number: 2)
  session.hold(:bump, vec2(148, 105), 2)
  session.press(:flurry, vec2(117.5, 130))
  session.press(:cocoa, vec2(240, 180))
  session
}

fn follow_someone(tab: BrowserTab) {
  tab.press_in(css("canvas"), "1")
  for key in ["down", "down", "down", "enter"] { tab.press(key) }
  wait(300ms)
  expect tab.count(css("aside")) == 1
}

test "New hill asks first, and then nothing of the old hill is left" {
  set_time_limit(20m)
  old_hill = lived_in()
  var view = viewing_of(old_hill)
  follow_someone(view.tab)
  view.play(1, pace: :paused)
  pick(view.tab, "New hill")
  expect view.tab.is_visible("The hill that's here now, on Day 2, will be lost.")
  answer(view.tab, "Cancel")
  wait(2s)
  expect heading(view.tab) == heading_for(old_hill) and view.tab.count(css("aside")) == 1
  expect saved_in(view.tab) == Save { session: old_hill, is_paused: true }

  pick(view.tab, "New hill")
  answer(view.tab, "New hill")
  fresh = saved_in(view.tab).session.world
  expect fresh.tick == 0 and fresh.snow == World.new(1).snow and fresh.history.rides() == 0
  expect fresh.stand() == vec2(91, 172) and fresh.weather.flurries.is_empty()
  expect view.tab.texts(css(".clock")) == ["Day 1, 9:00"] and view.tab.count(css("aside")) == 0
  expect chosen(view.tab) == ["Bump", "Play"]

  // Where the mound and the stand were, the picture is as it is after a reload.
  view.play(1, pace: :paused)
  places = [vec2(145, 103), vec2(151, 103), vec2(152, 106.5), vec2(240, 169.6), vec2(91, 161.6)]
  before = places.map(at => view.color_at(at))
  wait(2s)
  shown = heading(view.tab)
  view.tab.reload()
  view.play(3, pace: :paused)
  expect heading(view.tab) == shown and saved_in(view.tab).session.world.crowd.arrived < 600
  for index, at in places { expect difference(view.color_at(at), before[index]) <= 2 }

  pick(view.tab, "New hill")
  answer(view.tab, "New hill")
  another = saved_in(view.tab).session.world
  expect nerves(another) != nerves(fresh) and nerves(fresh) != nerves(World.new(1))
}

test "the keyboard alone can begin a new hill, and the old one stands still while it's asked" {
  set_time_limit(16m)
  view = viewing_of(lived_in(), is_paused: false)
  view.tab.focus(css("canvas"))
  for _ in 0..9 { view.tab.press("tab") }
  expect view.tab.is_focused(role(:button, "Hill"))
  for _ in 0..2 { view.tab.press("enter") }
  wait(100ms)
  asked_at = heading(view.tab)
  wait(3s)
  expect heading(view.tab) == asked_at and view.tab.count(css("dialog")) == 1
  view.tab.press("escape")
  wait(3s)
  expect heading(view.tab) != asked_at and view.tab.has_text(css(".clock"), "Day 2")

  for _ in 0..2 { view.tab.press("enter") }
  view.tab.press("tab")
  expect view.tab.is_focused(css("dialog button", text: "New hill"))
  view.tab.press("enter")
  wait(200ms)
  expect view.tab.texts(css(".clock")) == ["Day 1, 9:00"]
}

// Each of these parts is wholly in the window, and clear of the others.
fn expect_fit(tab: BrowserTab, parts: Str) {
  window = tab.bounding_box(css("canvas"))
  boxes = tab.bounding_boxes(css(parts))
  for index, box in boxes {
    expect box.x >= 0.0
      and box.x + box.width <= window.width
      and box.y >= 0.0
      and box.y + box.height <= window.height
    expect not boxes[..index].any(other => other.overlaps(box))
  }
}

test "a finger can begin a new hill on a phone, where everything fits" {
  set_time_limit(16m)
  tab = viewing_of(lived_in()).tab
  parts = "header, aside, .segmented, .hint, .notice, .toast"
  (width, height) = each((390, 800), (320, 640))
  tab.resize(width, height)
  wait(100ms)
  expect_fit(tab, parts)
  follow_someone(tab)
  tab.tap(role(:button, "Hill"))
  expect_fit(tab, "aside, [aria-haspopup=menu], [role=menu]")
  tab.tap(role(:menuitem, "New hill"))
  wait(600ms)
  expect_fit(tab, "dialog")
  tab.set_storage_full(true)
  tab.tap(css("dialog button", text: "New hill"))
  wait(300ms)
  expect tab.texts(css(".clock")) == ["Day 1, 9:00"] and tab.is_visible(not_saving)

  open_file(tab, [])
  wait(5s)
  expect tab.count(css(".toast")) == 1
  expect_fit(tab, parts)
  follow_someone(tab)
  expect_fit(tab, parts)
}

test "a finger can reach every button on a small phone, and rake a bump away, but a pinch only zooms" {
  set_time_limit(20m)
  (width, height) = each((390, 800), (320, 640))
  view = viewing_of(bumped())
  tab = view.tab
  tab.resize(width, height)
  wait(100ms)
  for (tool, pace) in [
    ("Look", "Play"), ("Bump", "Hurry"), ("Flurry", "Play"), ("Cocoa", "Pause"), ("Rake", "Pause"),
  ] {
    for label in [tool, pace] { tab.tap(role(:button, label)) }
    expect chosen(tab) == [tool, pace]
    expect_fit(tab, "header, .hint, footer button")
  }

  expect not tab.overflows_horizontally(css("footer"))
  var camera = Camera {}
  camera.resize(F64(width), F64(height))
  share = (place - camera.view().top_left) / camera.view().size
  (x, y) = (F64(share.x) * camera.width, F64(share.y) * camera.height)
  built = heaped_in(view)

  tab.finger_down(css("canvas"), x - 10.0, y)
  wait(100ms)
  tab.finger_down(css("canvas"), x + 10.0, y, finger: 2)
  tab.finger_move(css("canvas"), x - 40.0, y)
  tab.finger_move(css("canvas"), x + 40.0, y, finger: 2)
  wait(1s)
  for finger in [1, 2] { tab.finger_up(finger: finger) }
  expect heaped_in(view) == built > 0

  // A wide window has the buttons that show how far it has zoomed. Reloading puts the view back.
  tab.resize(1280, 800)
  expect tab.is_disabled("Zoom in")
  tab.resize(width, height)
  tab.reload()
  wait(300ms)
  tab.tap(role(:button, "Rake"))
  tab.finger_down(css("canvas"), x, y)
  wait(2s)
  tab.finger_up()
  expect heaped_in(view) == 0
}

test "the toolbar has room for the menu at any width from a phone's up" {
  set_time_limit(16m)
  tab = viewing_of(lived_in()).tab
  for width in [320, 360, 390, 480, 500, 501, 640, 700, 780, 860, 861, 920, 1000, 1280] {
    tab.resize(width, 800)
    wait(100ms)
    expect_fit(tab, "header, .segmented, .hint, .zoom button")
  }
}

test "a downloaded hill opens paused in another browser, once its viewer agrees" {
  set_time_limit(16m)
  passed_on = session_at("11:00", day_number: 3)
  giver = viewing_of(passed_on).tab
  pick(giver, "Download")
  [file] = giver.downloads() else panic("there should be one download")
  expect file.name == "hill-day-3.hill" and hill_file.read(file.body).session == passed_on

  var taker = Viewing.open(browser: "another")
  taker.play(20, draws: false)
  taker.play(20, pace: :paused, draws: false)
  open_file(taker.tab, file.body)
  expect taker.tab.is_visible("Open this file's hill, on Day 3?")
  expect taker.tab.is_visible("The hill that's here now, on Day 1, will be lost.")
  answer(taker.tab, "Cancel")
  expect heading(taker.tab) == heading_for(taker.twin) and saved_in(taker.tab).session == taker.twin

  // It opens paused even if both hills were playing.
  taker.tab.press("6")
  open_file(taker.tab, file_of(passed_on))
  answer(taker.tab, "Open")
  expect saved_in(taker.tab) == Save { session: passed_on, is_paused: true }
  expect heading(taker.tab) == heading_for(passed_on) and chosen(taker.tab) == ["Bump", "Pause"]
  wait(2s)
  taker.tab.reload()
  wait(1s)
  expect heading(taker.tab) == heading_for(passed_on) and chosen(taker.tab) == ["Bump", "Pause"]
}

test "a hill from before the rake opens as it was, from a file or the browser, and can be raked" {
  set_time_limit(16m)
  file = file_from_before_the_rake()
  var view = Viewing { ..Viewing.open(), twin: hill_file.read(file).session }
  wait(300ms)
  open_file(view.tab, file)
  answer(view.tab, "Open")
  expect heading(view.tab) == heading_for(view.twin) and saved_in(view.tab).session == view.twin
  expect view.world().snow.heaped > 3000
  view.hold(:rake, place, 20, draws: false)
  expect heaped_in(view) == 0

  reload_with(view.tab, file)
  expect view.tab.count(css(".toast, .notice")) == 0
  expect view.tab.texts(css(".clock")) == ["Day 1, 12:00"] and heaped_in(view) > 3000
}

test "a bad file is refused in a sentence and with no question, and the hill goes on" {
  set_time_limit(16m)
  var view = Viewing.open()
  sentences = List.filled(2, "That file isn't a hill.")
    + List.filled(2, "That file is damaged, so it can't be opened.")
    + List.filled(4, "That file holds a hill that the rules don't allow.")
  for index, file in bad_files() {
    view.play(3, draws: false)
    view.play(1, pace: :paused, draws: false)
    open_file(view.tab, file)
    expect view.tab.is_visible(sentences[index]) and view.tab.count(css("dialog")) == 0
    view.tab.click("Dismiss")
    wait(1s)
    expect heading(view.tab) == heading_for(view.twin) and saved_in(view.tab).session == view.twin
  }
}

test "Download gives the hill of that moment while the browser is full" {
  set_time_limit(16m)
  var view = viewing_of(session_at("12:00"))
  view.tab.set_storage_full(true)
  view.play(20, draws: false)
  expect view.tab.is_visible(not_saving)
  pick(view.tab, "Download")
  expect hill_file.read(view.tab.downloads()[0].body).session == view.twin
}

test "the viewer can agree to lose a save that the browser won't hand over"
    with keeper.Saves = StubbornSaves {} {
  set_time_limit(16m)
  tab = Viewing.open().tab
  wait(1s)
  expect tab.is_visible(not_read)
  pick(tab, "New hill")
  expect tab.has_text(css("dialog"), "will be lost, along with any that the browser has saved.")
  answer(tab, "New hill")
  expect not tab.is_visible(not_read) and saved_in(tab).session.world.tick == 0
}

test "a tab that loses the hill withdraws its question, and offers only Download" {
  set_time_limit(16m)
  first = viewing_of(session_at("9:30")).tab
  pick(first, "New hill")
  expect first.count(css("dialog")) == 1
  _ = Viewing.open()
  wait(600ms)
  expect first.count(css("dialog")) == 0 and first.is_visible(standing_still)
  first.click(role(:button, "Hill"))
  expect ["New hill", "Download", "Open"].map(item => first.is_disabled(role(:menuitem, item)))
    == [true, false, true]
}

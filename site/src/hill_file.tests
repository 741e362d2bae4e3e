import shading { vec2 }
import ./day
import ./world { World }

pub fn file_of(session: Session) -> List<u8> { write(Save { session, is_paused: false }) }

fn tick(edit session: Session) {
  session.pass(day.tick_seconds, _ => {})
}

// A file in good form, whatever it holds.
pub fn file_around(body: [u8]) -> List<u8> { sealed(body) }

pub fn pass_until(edit session: Session, time: Str) {
  while day.clock(session.world.tick) != time { tick(edit session) }
}

type Occasion = sled_in_air | flurry_falling | long_wait | empty_night

fn has_come(occasion: Occasion, world: World) -> Bool {
  children = world.crowd.children
  match occasion {
    :sled_in_air => children.any(child => child.activity is :riding(ride) and ride.is_airborne())
    :flurry_falling => world.weather.flurries.any(flurry => flurry.age > 2)
    :long_wait => children.any(child => {
      child.activity is :queueing(since) and world.tick - since >= day.ticks(25)
    })
    :empty_night => day.clock(world.tick) == "2:40" and children.is_empty()
  }
}

test "a reopened hill agrees in everything with one that was never closed, a whole day later" {
  set_time_limit(15m)
  var session = Session.new(1)
  pass_until(edit session, "11:20")
  session.press(:cocoa, vec2(55, 79))
  for _ in 0..day.ticks(2) {
    session.hold(:bump, vec2(185, 132), day.tick_seconds)
    tick(edit session)
  }

  session.press(:bump, vec2(185, 132))

  for occasion in Occasion.all {
    var unbroken = copy session
    if occasion == :flurry_falling { unbroken.press(:flurry, vec2(117.5, 130)) }
    while not has_come(occasion, unbroken.world) {
      expect day.number(unbroken.world.tick) == 1
      tick(edit unbroken)
    }

    var reopened = read(file_of(unbroken)).session
    expect reopened == unbroken
    for _ in 0..day.ticks_per_day {
      tick(edit unbroken)
      tick(edit reopened)
    }

    expect reopened == unbroken and day.number(reopened.world.tick) == 2
  }
}

// Noon, with a bump and a flurry. The sizes and checksums here were taken before there was a rake,
// so this is the very file that was saved or downloaded then.
pub fn file_from_before_the_rake() -> List<u8> {
  var session = Session.new(1)
  pass_until(edit session, "12:00")
  session.hold(:bump, vec2(185, 132), 2.25)
  session.press(:flurry, vec2(117.5, 130))
  file = file_of(session)
  expect (file.size, crc.crc32(0, file)) == (1_112_653, 1_506_020_408)
  file
}

test "a hill from before the rake goes on for a day just as it did then" {
  set_time_limit(5m)
  var session = read(file_from_before_the_rake()).session
  for _ in 0..day.ticks_per_day { tick(edit session) }
  later = file_of(session)
  expect (later.size, crc.crc32(0, later)) == (1_110_565, 236_610_597)
}

test "a file says whether its hill was paused" {
  is_paused = each(false, true)
  expect read(write(Save { session: Session.new(1), is_paused })).is_paused == is_paused
}

// A JPEG begins like this.
pub const photograph: List<u8> = concat([[0xff, 0xd8, 0xff, 0xe0, 0, 16], "JFIF", [0; 900]])

test "an empty file and a photograph aren't hills" {
  expect read([]) fails :not_a_hill
  expect read(photograph) fails :not_a_hill
}

test "a file is damaged if it's cut short, added to, or has one byte changed" {
  set_time_limit(2m)
  good = file_of(Session.new(1))
  for size in [signature.size, header_size - 1, header_size, good.size / 2, good.size - 1] {
    expect read(good[..size]) fails :damaged
  }

  expect read(concat([good, [0]])) fails :damaged

  for at in List.filled_by(40, k => k)
      + List.filled_by(40, k => good.size - 1 - k * good.size / 40) {
    var changed = copy good
    changed[at] ^= 1 << (at % 8)
    if at < signature.size {
      expect read(changed) fails :not_a_hill
    } else {
      expect read(changed) fails :damaged
    }
  }
}

import bytes { Bytes }
import shading { Camera2d, Vec2, vec2 }
import ./child { Sled }
import ./controls { Tool }
import ./dice { Dice }
import ./draw/figures
import ./hill_file { Save, file_around, pass_until }
import ./history { Story }
import ./mind { Belief, RunId }
import ./portrait { Portrait }
import ./report
import ./ride { Ride }
import ./snow { Cell }
import ./weather { Flurry }

// These have the fields of the saved types and none of their rules, so they can hold any mistake.
data RawSave is Bytes { session: RawSession, is_paused: Bool }
data RawSession { world: RawWorld, unspent: F32 }

data RawWorld {
  snow: RawSnow,
  crowd: RawCrowd,
  tick: Int,
  weather: RawWeather,
  history: RawHistory,
  revision: Int,
  paths: RawPaths,
  dice: Dice,
}

data RawSnow { cells: List<Cell>, fallen: Int, heaped: Int }
data RawCrowd { children: List<RawChild>, arrived: Int, gone_home: Int }

data RawChild {
  number: Int,
  sled: Sled,
  mind: RawMind,
  body: Body,
  home_time: Int,
  activity: Activity,
  rides: Int,
  is_cold: Bool,
  shunned: RunId?,
}

data RawMind { nerve: Int, beliefs: List<Belief>, choice: RunId? }
data RawWeather { flurries: List<Flurry> }
data RawHistory { stories: List<Story?> }
data RawRoute { remaining: List<F32> }

data RawPaths {
  terrain: List<F32>,
  to_tops: List<RawRoute>,
  to_gate: RawRoute,
  to_cocoa: RawRoute,
  stand: Vec2,
  turn: Int,
}

pub type Forgery =
  | snow_short
  | shared_sled
  | uncountable_snow
  | beyond_nerve
  | far_off
  | nowhere
  | too_fast
  | no_heading
  | in_orbit
  | on_another_run
  | no_story
  | in_line_tomorrow
  | pondering_for_ever
  | unknown_pioneer
  | stand_in_sky
  | flurry_far_off
  | too_many_flurries
  | no_terrain
  | broken_route
  | end_of_time
  | years_unspent

fn forge(edit session: RawSession, forgery: Forgery) {
  edit world = session.world
  edit children = world.crowd.children
  rider = children.find_where(child => child.activity is :riding(_)) else panic("nobody rides")
  run = copy children[rider].mind.choice else panic("a rider has chosen")
  walker = children.find_where(child => child.activity is :climbing and child.mind.choice == run)
    else panic("nobody is on their way to that run")
  match forgery {
    :snow_short => world.snow.cells[500].packed -= 1
    :shared_sled => children[1].sled = children[0].sled
    :uncountable_snow => world.snow.cells.fill(Cell { loose: 1 << 56, packed: 1 << 56 })
    :beyond_nerve => children[walker].mind.nerve = children[walker].mind.beliefs[run].fright - 1
    :far_off => children[walker].body.at.x = 5000
    :nowhere => children[walker].body.at.y = F32.nan()
    :too_fast => children[rider].body.velocity.x = F32.max_value()
    :no_heading => children[rider].body.heading = Vec2.zero()
    :in_orbit => children[rider].activity = :riding(Ride { run, air: F32.infinity() })
    :on_another_run => children[rider].activity = :riding(Ride { run: (run + 1) % run_count })
    :no_story => world.history.stories[run] = none
    :in_line_tomorrow => children[walker].activity = :queueing(world.tick + 1)
    :pondering_for_ever => children[walker].activity = :pondering(1 << 40)
    :unknown_pioneer => world.history.stories[run] = Story { pioneer: 1 << 56, rides: 0 }
    :stand_in_sky => world.paths.stand = vec2(160, 5)
    :flurry_far_off => world.weather.flurries = [Flurry { at: vec2(-900, 100) }]
    :too_many_flurries => world.weather.flurries = List.filled(13, Flurry { at: vec2(90, 150) })
    :no_terrain => world.paths.terrain.clear()
    :broken_route => world.paths.to_gate.remaining[9] = F32.nan()
    :end_of_time => world.tick = 1 << 56
    :years_unspent => session.unspent = 1e9
  }
}

fn busy_session() -> Session {
  var session = Session.new(1)
  session.press(:bump, vec2(185, 132))
  session.press(:flurry, vec2(117.5, 130))
  session.pass(0, _ => {})
  session
}

// A file that's in good form. With no forgery, its hill is a good one too.
pub fn forged_file(forgery: Forgery?) -> List<u8> {
  body = bytes.encode(Save { session: busy_session(), is_paused: false })
  var raw = bytes.try_decode<RawSave>(body) else panic("the raw types are out of date")
  if forgery is some(mistake) { forge(edit raw.session, mistake) }
  file_around(bytes.encode(raw))
}

test "a file in good form is refused if its hill is against the rules" {
  set_time_limit(2m)
  expect hill_file.read(forged_file(none)).session == busy_session()
  for forgery in Forgery.all {
    expect hill_file.read(forged_file(forgery)) fails :against_the_rules
  }
}

test "a real hill is sound at every tick of a day and a night, wherever the viewer meddles" {
  set_time_limit(10m)
  var session = Session.new(each(1, 0xffff_ffff)), dice = Dice.new(5)
  expect is_sound(session)
  for _ in 0..day.ticks_per_day {
    // Some of these places are in the sky, or beyond the hill's edges.
    if dice.chance(0.02) {
      at = vec2(dice.between(-60, 380), dice.between(-20, 240))
      session.press(Tool.all[dice.below(Tool.all.size)], at)
      expect is_sound(session)
    }

    session.pass(day.tick_seconds, _ => {})
    expect is_sound(session)
  }
}

test "a hill stays sound while its sleds plunge off an enormous drift" {
  set_time_limit(10m)
  var session = Session.new(1)
  for _ in 0..day.ticks(280) {
    session.press(:flurry, vec2(185, 45))
    session.pass(day.tick_seconds, _ => {})
    expect is_sound(session)
  }
}

test "whatever is written over a good hill, it's refused or else it plays and can be shown" {
  set_time_limit(10m)
  var session = busy_session(), dice = Dice.new(7), opened = 0
  pass_until(edit session, "9:20")
  good = bytes.encode(Save { session, is_paused: false })
  whole_hill = Camera2d { top_left: Vec2.zero(), size: vec2(hill.width, hill.height) }
  for _ in 0..300 {
    var body = copy good
    body[dice.below(body.size)] = u8(dice.below(256))
    var changed = (hill_file.read(file_around(body)) catch _ { continue }).session
    changed.pass(0.2, _ => {})
    expect is_sound(changed) and report.tally(changed.world).day == 1
    _ = figures.gather(changed.world, [], changed.unspent, whole_hill)
    _ = changed.world.crowd.children.map(child => Portrait.of(child, changed.world))
    opened += 1
  }

  expect 30 < opened < 270
}

// Whether a hill from outside could have come about. The types' own claims cover the snow's total,
// the sleds and the children's nerve. This has the rest of what the world and the picture take for
// granted. It's generous, since to refuse a real hill would be to lose it.
import ./child { Activity, Body, Child }
import ./day
import ./hill
import ./mind { run_count }
import ./session { Session, head_start }
import ./world { World, early_birds }

// No count gets this far in a lifetime of hurrying, and none that's below it is about to overflow.
const largest_count = 1 << 46

// A sled seldom does a thirtieth of this.
const wildest_speed: F32 = 1000

pub fn is_sound(session: Session) -> Bool {
  claim if result {
    every child in session.world.crowd.children { hill.is_on_hill(child.body.at) }
  }

  world = session.world
  0 <= session.unspent <= head_start + day.tick_seconds
    and has_sound_counts(world)
    and world.paths.is_sound()
    and world.weather.is_sound()
    and world.crowd.children.all(child => is_sound_child(child, world))
}

// One child at most arrives in a tick, and they all set off home by night.
fn has_sound_counts(world: World) -> Bool {
  for run in 0..run_count {
    story = world.history.of(run) else continue
    if story.pioneer >= world.crowd.arrived or story.rides > world.tick { return false }
  }

  [world.tick, world.revision, world.snow.fallen].all(count => count < largest_count)
    and world.crowd.arrived <= early_birds + world.tick
    and world.crowd.children.size <= early_birds + day.ticks_per_day
}

fn is_sound_child(child: Child, world: World) -> Bool {
  is_sound_body(child.body)
    and is_sound_activity(child.activity, world)
    and child.home_time < largest_count
    and child.rides <= world.tick
    and child.mind.beliefs.all(belief => belief.rides_seen < largest_count)
}

fn is_sound_body(body: Body) -> Bool {
  hill.is_on_hill(body.at)
    and body.velocity.length() < wildest_speed
    and body.heading.length().is_near(1, 0.01)
    and 0 <= body.paces < F32(largest_count)
}

fn is_sound_activity(activity: Activity, world: World) -> Bool {
  match activity {
    :pondering(until) | :fallen(until) => until < world.tick + day.ticks_per_day
    :sipping(until, spot) => until < world.tick + day.ticks_per_day and hill.is_on_hill(spot)
    :queueing(since) => since <= world.tick
    :riding(ride) => ride.is_sound() and world.history.of(ride.run) is not none
    :climbing | :fetching_cocoa | :leaving | :gone => true
  }
}

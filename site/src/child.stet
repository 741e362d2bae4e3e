// One child, and the sled that they brought.
import shading { Vec2, vec2 }
import ./day
import ./hill
import ./mind { Mind, RunId }
import ./ride { Ride }
import ./runs

// A toboggan is steady, a flyer's steel runners are fast, and a saucer goes where it likes.
pub table SledKind | label: Str | friction: F32 | grip: F32 {
  toboggan         | "toboggan" | 1.0           | 1.0
  flyer            | "flyer"    | 0.85          | 1.15
  saucer           | "saucer"   | 1.05          | 0.6
}

// `owner` is the number of the child who brought it. A sled has no place of its own, since it's
// always under its child or on the end of their rope.
pub data Sled { owner: Size, kind: SledKind }

// `heading` is the way that the child last moved, and always has a length of 1. `paces` counts
// the steps that they've walked.
pub data Body { at: Vec2, velocity: Vec2 = Vec2.zero(), heading: Vec2 = vec2(0, 1), paces: F32 = 0 }

// Moves at the present velocity for one tick, and stops short at the edge of the world.
pub fn Body.advance(edit self) {
  wanted = @at + @velocity * day.tick_seconds
  @at = hill.confine(wanted)
  if @velocity.normalize() is some(heading) { @heading = heading }
  if @at != wanted { @velocity *= 0.5 }
}

// Takes back a move that ran into a wall, and bounces off it.
pub fn Body.rebound(edit self, from: Vec2) { (@at, @velocity) = (from, @velocity * -0.4) }

// Where the foot that last came down landed.
pub fn Body.footprint(self) -> Vec2 {
  @at + @heading.perpendicular() * (if shading.fract(@paces / 2) < 0.5 { 0.3 } else { -0.3 })
}

// `until` and `since` are ticks.
pub type Activity =
  | pondering(until: Size)
  | climbing
  | queueing(since: Size)
  | riding(Ride)
  | fallen(until: Size)
  | fetching_cocoa
  | sipping(until: Size, spot: Vec2)
  | leaving
  | gone

// Children are numbered in the order that they arrive. After the tick `home_time`, they start up
// the hill no more. `shunned` is a run whose line they've given up on since their last ride.
pub data Child {
  number: Size,
  sled: Sled,
  mind: Mind,
  body: Body,
  home_time: Size,
  activity: Activity = :pondering(0),
  rides: Size = 0,
  is_cold: Bool = false,
  shunned: RunId? = none,
}

pub fn Child.is_riding(self) -> Bool { @activity is :riding(_) }

pub spec fn Child.is_riding_on(self, run: RunId) -> Bool {
  @activity is :riding(ride) and ride.run == run
}

pub spec fn Child.is_airborne(self) -> Bool { @activity is :riding(ride) and ride.is_airborne() }

pub spec fn Child.is_on_foot(self) -> Bool { @activity is not :riding(_) | :fallen(_) }

pub spec fn Child.is_seeking_ride(self) -> Bool { @activity is :climbing | :queueing(_) }

pub fn Child.is_gone(self) -> Bool { @activity is :gone }

// Whether the child is at the very front of the line for this run.
pub fn Child.is_ready_for(self, run: RunId) -> Bool {
  @activity is :queueing(_)
    and @mind.choice == run
    and (@body.at - runs.place_in_line(run, 0)).length_squared() < 0.3
}

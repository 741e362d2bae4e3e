// One child, and the sled that they brought.
import shading { Vec2, vec2 }
import ./mind { Mind, RunId }
import ./runs

// A toboggan is steady, a flyer's steel runners are fast, and a saucer goes where it likes.
pub table SledKind | label: Str | friction: F32 | grip: F32 {
  toboggan         | "toboggan" | 1.0           | 1.0
  flyer            | "flyer"    | 0.85          | 1.15
  saucer           | "saucer"   | 1.05          | 0.6
}

// `owner` is the number of the child who brought it. A sled has no place of its own, since it's
// always under its child or on the end of their rope.
pub data Sled { owner: Size, kind: SledKind }

pub type Activity = pondering | climbing | queueing | riding(RunId) | gone

// Children are numbered in the order that they arrive.
pub data Child {
  number: Size,
  sled: Sled,
  mind: Mind,
  at: Vec2,
  velocity: Vec2 = Vec2.zero(),
  activity: Activity = :pondering,
}

pub fn Child.is_riding(self) -> Bool { @activity is :riding(_) }

pub fn Child.is_gone(self) -> Bool { @activity is :gone }

// Whether the child is at the very front of the line for this run.
pub fn Child.is_ready_for(self, run: RunId) -> Bool {
  @activity is :queueing
    and @mind.choice == run
    and (@at - runs.place_in_line(run, 0)).length_squared() < 0.3
}

// What the page says about one child.
import shading { random }
import ./child { Child }
import ./lines { Lines }
import ./mind { Level, RunId, run_count }
import ./runs
import ./world { World }

const names: [Literal; 48] = [
  "Ada", "Aiko", "Amara", "Arlo", "Astrid", "Bao", "Bea", "Bruno", "Cleo", "Dara", "Diego", "Edie",
  "Emil", "Esme", "Farah", "Finn", "Greta", "Hana", "Hugo", "Idris", "Ines", "Ivo", "Jun", "Kai",
  "Kofi", "Lars", "Leila", "Luca", "Mabel", "Mateo", "Mina", "Nell", "Nico", "Noor", "Olive",
  "Omar", "Otto", "Pia", "Priya", "Ravi", "Rosa", "Sami", "Sana", "Theo", "Uma", "Wren", "Yusuf",
  "Zora",
]

pub fn name_of(number: Size) -> Str {
  names[(random(number + 3) * F32(names.size)).to_int_clamped(0, names.size - 1)]
}

pub type Verdict = chosen | dared | feared

// What the child makes of one run.
pub data Opinion { key run: RunId, fright: Level, verdict: Verdict }

pub data Portrait {
  name: Text,
  details: Text,
  doing: Text,
  inheritance: Text,
  nerve: Level,
  opinions: List<Opinion>,
}

pub fn Portrait.of(child: Child, world: World) -> Portrait {
  Portrait {
    name: name_of(child.number),
    details: "{child.sled.kind.label}, {child.rides.with_noun("ride", "rides")}",
    doing: doing(child, world),
    inheritance: run_of(child).map(run => inheritance(run, child, world)) else "",
    nerve: child.mind.nerve,
    opinions: List.filled_by(run_count, run => opinion(child, run)),
  }
}

fn run_of(child: Child) -> RunId? {
  if child.activity is :riding(ride) { ride.run } else { child.mind.choice }
}

fn opinion(child: Child, run: RunId) -> Opinion {
  verdict: Verdict = if run_of(child) == run {
    :chosen
  } else if child.mind.dares(run) {
    :dared
  } else {
    :feared
  }

  Opinion { run, fright: child.mind.beliefs[run].fright, verdict }
}

fn doing(child: Child, world: World) -> Text {
  match (child.activity, run_of(child)) {
    (:climbing, some(run)) => "Heading up to {runs.name(run)}."
    (:queueing(_), some(run)) => waiting(run, child, world)
    (:riding(ride), _) if ride.is_airborne() => "Flying through the air!"
    (:riding(ride), _) => "Riding {runs.name(ride.run)}!"
    (:fallen(_), _) => "Lying in the snow after a spill."
    (:fetching_cocoa, _) => "Cold, and going for cocoa."
    (:sipping(..), _) => "Sipping cocoa, and feeling braver."
    (:leaving | :gone, _) => "Going home."
    else => "Watching the others, and thinking it over."
  }
}

fn waiting(run: RunId, child: Child, world: World) -> Text {
  ahead = Lines.of(world.crowd.children).ahead_of(run, child.number)
  if ahead > 0 { return "In line for {runs.name(run)}, with {ahead} ahead." }
  if world.is_blocked(run) {
    "Waiting for {runs.name(run)} to clear."
  } else {
    "Stepping up to {runs.name(run)}."
  }
}

// Whose groove the child is about to follow.
fn inheritance(run: RunId, child: Child, world: World) -> Text {
  if world.history.of(run) is not some(story) or story.rides == 0 {
    return "Nobody has made it down {runs.name(run)} yet."
  }

  maker = if story.pioneer == child.number {
    "this very child"
  } else if world.crowd.find(story.pioneer) is none {
    "{name_of(story.pioneer)}, who has gone home"
  } else {
    name_of(story.pioneer)
  }

  "Its first track was cut by {maker}. It has had {story.rides.with_noun("ride", "rides")}."
}

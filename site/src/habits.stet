// What a child does from one tick to the next: ponder, climb, queue, ride, and go home.
import shading { Vec2, random }
import ./child { Child }
import ./day { tick_seconds }
import ./dice { Dice }
import ./hill
import ./lines { Lines }
import ./mind { Impression, RunId, run_count }
import ./paths { Paths }
import ./runs
import ./snow { Snow }
import ./walk

// All that a child can see from where they stand, apart from the snow.
pub data Surroundings { paths: read Paths, lines: read Lines, tick: Size }

// A ride that has just ended, for others to learn from.
pub data Finish { run: RunId, rider: Size, at: Vec2, impression: Impression }

pub fn act(edit child: Child, around: Surroundings, edit ground: Snow, edit dice: Dice) -> Finish? {
  match child.activity {
    :pondering(until) => ponder(edit child, until, around)
    :climbing => climb(edit child, around, edit ground, edit dice)
    :queueing(_) => queue(edit child, around, edit ground, edit dice)
    :riding(_) => return slide(edit child, around, edit ground, edit dice)
    :fallen(until) => tumble(edit child, until, around)
    :leaving => leave(edit child, around, edit ground)
    :gone => {}
  }

  none
}

// A child who dares no run stays where they are, and goes on watching.
fn ponder(edit child: Child, until: Size, around: Surroundings) {
  walk.stand(edit child.body)
  if around.tick < until { return }
  child.mind.choose(bothers(child, around))
  if around.tick >= child.home_time {
    child.mind.give_up()
    child.activity = :leaving
  } else if child.mind.choice is none {
    child.activity = :pondering(around.tick + day.ticks(2))
  } else {
    child.activity = :climbing
  }
}

// What puts a child off each run: the wait, the climb, and a whim of their own.
fn bothers(child: Child, around: Surroundings) -> List<Int> {
  at = child.body.at
  List.filled_by(run_count, run => {
    wait = F32(around.lines.ahead_of(run, child.number)) * 1.6
    along_top = if walk.is_on_top(at) { (runs.start(run).x - at.x).abs() } else { 0 }
    effort = max(around.paths.to_top(runs.bowl(run)).effort_from(at), along_top * 2)
    whim = random((child.number * run_count + run) * 7 + child.rides) * 22
    (wait + effort * 0.16 + whim).to_int_clamped(0, 9999)
  })
}

// Every few seconds, a child looks at the other runs again. Returns the run that they're sticking
// with, or none if they've stopped to think because they changed their mind or lost their nerve.
fn reconsider(edit child: Child, around: Surroundings, edit dice: Dice) -> RunId? {
  before = child.mind.choice
  if dice.chance(tick_seconds / 5) { child.mind.choose(bothers(child, around)) }
  if before is not none and child.mind.choice == before { return before }
  child.activity = :pondering(around.tick + day.ticks(0.3))
  none
}

// After this hour, even those who are on their way up turn back.
const called_home: F32 = 18.5

fn climb(edit child: Child, around: Surroundings, edit ground: Snow, edit dice: Dice) {
  if day.hour(around.tick) > called_home { child.mind.give_up() }
  run = reconsider(edit child, around, edit dice) else return
  back_of_line = runs.place_in_line(run, around.lines.length(run))
  way = if walk.is_on_top(child.body.at) {
    walk.way_along_top(back_of_line, child.body, child.number)
  } else {
    walk.way_along(around.paths.to_top(runs.bowl(run)), child.body, child.number)
  }

  walk.stride(edit child.body, way, child.number, edit ground)
  if (child.body.at - back_of_line).length() < 2 { child.activity = :queueing(around.tick) }
}

fn queue(edit child: Child, around: Surroundings, edit ground: Snow, edit dice: Dice) {
  run = reconsider(edit child, around, edit dice) else return
  place = runs.place_in_line(run, around.lines.ahead_of(run, child.number))
  if (place - child.body.at).length() < 0.15 { return walk.stand(edit child.body) }
  walk.stride(edit child.body, walk.way_to(place, child.body) * 0.6, child.number, edit ground)
}

fn slide(edit child: Child, around: Surroundings, edit ground: Snow, edit dice: Dice) -> Finish? {
  :riding(so_far) = child.activity else return none
  var ride = so_far
  outcome = ride.slide(edit child.body, child.sled.kind, edit ground, edit dice)
  if outcome == :sliding {
    child.activity = :riding(ride)
    return none
  }

  impression = ride.impression(outcome == :spilled)
  child.mind.reflect(ride.run, impression)
  child.rides += 1
  until = around.tick + day.ticks(dice.between(1.2, 2.4))
  child.activity = if outcome == :spilled { :fallen(until) } else { :pondering(until) }
  Finish { run: ride.run, rider: child.number, at: child.body.at, impression }
}

fn tumble(edit child: Child, until: Size, around: Surroundings) {
  child.body.velocity *= 0.9
  child.body.advance()
  if around.tick >= until { child.activity = :pondering(around.tick) }
}

fn leave(edit child: Child, around: Surroundings, edit ground: Snow) {
  way = walk.way_along(around.paths.to_gate, child.body, child.number)
  walk.stride(edit child.body, way, child.number, edit ground)
  if paths.is_at_gate(child.body.at, reach: 3.5) { child.activity = :gone }
}

// Whether a child happened to be watching a ride. Those who are standing still see the most, and
// hardly anyone sees what happens on the far side of the hill.
pub fn notices(child: Child, finish: Finish, edit dice: Dice) -> Bool {
  if child.is_riding() or child.number == finish.rider { return false }
  distance = (child.body.at.x - (runs.start(finish.run).x + finish.at.x) / 2).abs()
  attention: F32 = if child.activity is :pondering(_) | :queueing(_) { 0.7 } else { 0.3 }
  dice.chance(attention * (1 - distance / (hill.bowl_width * 1.8)))
}

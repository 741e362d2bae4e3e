// What a child does from one tick to the next: ponder, climb, queue, ride, warm up and go home.
import shading { Vec2, direction, random, vec2 }
import ./child { Child }
import ./cocoa_stand
import ./day { tick_seconds }
import ./dice { Dice }
import ./hill
import ./lines { Lines }
import ./mind { Impression, Mind, RunId, run_count }
import ./paths { Paths }
import ./ride { swerve }
import ./rules { ends_ride, nerve_has_cause }
import ./runs
import ./scenery
import ./snow { Snow }
import ./walk

// All that a child can see from where they stand, apart from the snow.
pub data Surroundings { paths: read Paths, lines: read Lines, tick: Size }

// A ride that has just ended, for others to learn from.
pub data Finish { run: RunId, rider: Size, at: Vec2, impression: Impression }

pub fn act(edit child: Child, around: Surroundings, edit ground: Snow, edit dice: Dice) -> Finish? {
  spec was = old child

  // A ride is reported just when it ends, and as the rider felt it.
  claim (result is not none) == ends_ride(was, child)
  claim if result is some(finish) {
    was.is_riding_on(finish.run)
      and child.activity is :pondering(_) | :fallen(_)
      and finish.rider == child.number
      and finish.impression.is_spill == (child.activity is :fallen(_))
      and mind.nerve_follows(was.mind.nerve, child.mind.nerve, finish.impression)
      and mind.learns_only(was.mind, child.mind, finish.run, finish.impression)
  } else {
    child.mind.beliefs == was.mind.beliefs
  }

  // Only a rider polishes the snow, and only someone on foot roughens it.
  claim if was.is_riding() {
    snow.only_polished(old ground, ground)
  } else {
    snow.only_polished(ground, old ground)
  }

  claim nerve_has_cause(was, child)
  claim child.number == was.number and child.sled == was.sled
  claim if child.activity is :riding(ride) {
    was.is_riding_on(ride.run) and child.mind.choice == was.mind.choice
  }

  claim if child.activity is :queueing(_) { was.activity is :climbing | :queueing(_) }
  claim rules.keeps_out(was, child, around.paths.stand)
  claim rules.leaves_slow_line(was, child, around.tick, around.paths.stand)

  // Whoever stays in line is in the same one, and keeps the time that gives them their place in it.
  claim if was.activity is :queueing(_) and child.activity is :queueing(_) {
    identical(child.activity, was.activity) and child.mind.choice == was.mind.choice
  }

  claim if day.is_home_time(around.tick) { not child.is_seeking_ride() }
  claim if child.is_gone() { was.activity is :leaving | :gone }

  match child.activity {
    :pondering(until) => ponder(edit child, until, around, edit dice)
    :climbing => climb(edit child, around, edit ground, edit dice)
    :queueing(since) => queue(edit child, since, around, edit ground, edit dice)
    :riding(_) => return slide(edit child, around, edit ground, edit dice)
    :fallen(until) => tumble(edit child, until, around)
    :fetching_cocoa => fetch_cocoa(edit child, around, edit ground, edit dice)
    :sipping(until, spot) => sip(edit child, until, spot, around, edit ground)
    :leaving => leave(edit child, around, edit ground)
    :gone => {}
  }

  none
}

// Nobody goes for cocoa if it would take more effort than this.
const cocoa_range: F32 = 150

// A child who dares no run stays where they are and goes on watching, until they feel the cold.
fn ponder(edit child: Child, until: Size, around: Surroundings, edit dice: Dice) {
  walk.stand(edit child.body)
  if around.tick < until { return }
  child.mind.give_up()
  if around.tick >= child.home_time or day.is_home_time(around.tick) {
    child.activity = :leaving
  } else if child.is_cold and around.paths.to_cocoa.effort_from(child.body.at) < cocoa_range {
    child.activity = :fetching_cocoa
  } else {
    child.mind.choose(bothers(child, around))
    if child.mind.choice is not none {
      child.activity = :climbing
      return
    }

    child.activity = :pondering(around.tick + day.ticks(2))
    if dice.chance(0.2) { child.is_cold = true }
  }
}

// A child would rather take any other run than go back to a line that they've given up on. A start
// that the cocoa stand is on may never clear, so that's worse still.
const worst_bother = 9999
const shunned_bother = 20_000
const closed_bother = 40_000

// What puts a child off each run: the wait, the climb, and a whim of their own.
fn bothers(child: Child, around: Surroundings) -> List<Int> {
  at = child.body.at
  List.filled_by(run_count, run => {
    wait = around.lines.wait(run, child.number, around.tick) * 1.6
    along_top = if walk.is_on_top(at) { (runs.start(run).x - at.x).abs() } else { 0 }
    effort = max(around.paths.to_top(runs.bowl(run)).effort_from(at), along_top * 2)
    whim = random((child.number * run_count + run) * 7 + child.rides) * 22
    (wait + effort * 0.16 + whim).to_int_clamped(0, worst_bother)
      + (if child.shunned == run { shunned_bother } else { 0 })
      + (if runs.is_under_stand(run, around.paths.stand) { closed_bother } else { 0 })
  })
}

// Every few seconds, a child looks at the other runs again. Returns the run that they're sticking
// with, or none if they've stopped to think because they changed their mind, lost their nerve or
// were called home.
fn reconsider(edit child: Child, around: Surroundings, edit dice: Dice) -> RunId? {
  if day.is_home_time(around.tick) { child.mind.give_up() }
  before = child.mind.choice
  if dice.chance(tick_seconds / 5) { child.mind.choose(bothers(child, around)) }
  if before is not none and child.mind.choice == before { return before }
  child.activity = :pondering(around.tick + day.ticks(0.3))
  none
}

fn climb(edit child: Child, around: Surroundings, edit ground: Snow, edit dice: Dice) {
  run = reconsider(edit child, around, edit dice) else return
  back_of_line = runs.place_in_line(run, around.lines.length(run))
  way = if walk.is_on_top(child.body.at) {
    walk.way_along_top(back_of_line, child.body, child.number)
  } else {
    walk.way_along(around.paths.to_top(runs.bowl(run)), child.body, child.number)
  }

  walk.stride(edit child.body, way, child.number, edit ground)
  if (child.body.at - back_of_line).length() < 2 { child.activity = :queueing(around.tick) }
}

// A child stands in one line for this many ticks at most, if they've anywhere else to go.
const patience = 30 * day.ticks_per_second

fn queue(edit child: Child, since: Size, around: Surroundings, edit ground: Snow, edit dice: Dice) {
  if around.tick - since >= patience and can_go_elsewhere(child.mind, around) {
    child.shunned = child.mind.choice
    child.mind.choose(bothers(child, around))
    child.activity = :climbing
    return
  }

  run = reconsider(edit child, around, edit dice) else return
  place = runs.place_in_line(run, around.lines.ahead_of(run, child.number))
  walk.settle_at(place, edit child.body, child.number, edit ground)
}

fn can_go_elsewhere(mind: Mind, around: Surroundings) -> Bool {
  if mind.choice is none or day.is_home_time(around.tick) { return false }
  for run in 0..run_count {
    if mind.choice != run and mind.dares(run) and not runs.is_under_stand(run, around.paths.stand) {
      return true
    }
  }

  false
}

fn slide(edit child: Child, around: Surroundings, edit ground: Snow, edit dice: Dice) -> Finish? {
  :riding(so_far) = child.activity else return none
  var ride = so_far
  if not ride.is_airborne() {
    swerve(edit child.body, around.paths.stand, 8)
    for pine in scenery.lone_pines { swerve(edit child.body, pine.at, 2.5) }
  }

  outcome = ride.slide(edit child.body, child.sled.kind, around.paths.stand, edit ground, edit dice)
  if outcome == :sliding {
    child.activity = :riding(ride)
    return none
  }

  impression = ride.impression(outcome == :spilled)
  child.mind.reflect(ride.run, impression)
  child.rides += 1
  child.shunned = none
  if outcome == :spilled or dice.chance(0.45) { child.is_cold = true }
  until = around.tick + day.ticks(dice.between(1.2, 2.4))
  child.activity = if outcome == :spilled { :fallen(until) } else { :pondering(until) }
  Finish { run: ride.run, rider: child.number, at: child.body.at, impression }
}

fn tumble(edit child: Child, until: Size, around: Surroundings) {
  child.body.velocity *= 0.9
  (from, heading) = (child.body.at, child.body.heading)
  child.body.advance()
  if cocoa_stand.is_hit(around.paths.stand, from, child.body.at) { child.body.rebound(from) }

  // A child who bounces off the stand doesn't turn round, which would swing their sled into it.
  child.body.heading = heading
  if around.tick >= until { child.activity = :pondering(around.tick) }
}

fn fetch_cocoa(edit child: Child, around: Surroundings, edit ground: Snow, edit dice: Dice) {
  way = walk.way_along(around.paths.to_cocoa, child.body, child.number)
  walk.stride(edit child.body, way, child.number, edit ground)

  counter = paths.counter_of(around.paths.stand)
  if (child.body.at - counter).length() < 4 {
    spot = counter + direction(dice.between(0, 3.1)) * vec2(1.5, 0.9) * dice.between(2, 9)
    child.activity = :sipping(around.tick + day.ticks(dice.between(6, 11)), hill.confine(spot))
  } else if around.paths.to_cocoa.effort_from(child.body.at) > cocoa_range * 2 {
    // The stand has been moved too far away.
    child.activity = :pondering(around.tick)
  }
}

// Cocoa makes a child a little braver, and they stay a little longer.
fn sip(edit child: Child, until: Size, spot: Vec2, around: Surroundings, edit ground: Snow) {
  walk.settle_at(spot, edit child.body, child.number, edit ground)
  if around.tick < until { return }
  child.mind.take_heart()
  child.home_time += day.ticks(20)
  (child.is_cold, child.activity) = (false, :pondering(around.tick))
}

fn leave(edit child: Child, around: Surroundings, edit ground: Snow) {
  way = walk.way_along(around.paths.to_gate, child.body, child.number)
  walk.stride(edit child.body, way, child.number, edit ground)
  if paths.distance_to_gate(child.body.at) < 3.5 { child.activity = :gone }
}

// Whether a child happened to be watching a ride. Those who are standing still see the most, and
// hardly anyone sees what happens on the far side of the hill.
pub fn notices(child: Child, finish: Finish, edit dice: Dice) -> Bool {
  if child.is_riding() or child.number == finish.rider { return false }
  distance = (child.body.at.x - (runs.start(finish.run).x + finish.at.x) / 2).abs()
  attention: F32 = if child.activity is :pondering(_) | :queueing(_) | :sipping(..) {
    0.7
  } else {
    0.3
  }

  dice.chance(attention * (1 - distance / (hill.bowl_width * 1.8)))
}

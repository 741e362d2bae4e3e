// What may become of the children in one tick. These are only for claims, and never run.
import shading { Vec2 }
import ./child { Child }
import ./cocoa_stand
import ./day
import ./mind { RunId, run_count }
import ./runs

pub spec fn ends_ride(was: Child, now: Child) -> Bool { was.is_riding() and not now.is_riding() }

spec fn ends_cocoa(was: Child, now: Child) -> Bool {
  was.activity is :sipping(..) and now.activity is not :sipping(..)
}

// A spill lowers a child's nerve and cocoa raises it. Only the end of a ride changes it otherwise.
pub spec fn nerve_has_cause(was: Child, now: Child) -> Bool {
  if ends_ride(was, now) {
    if now.activity is :fallen(_) { now.mind.nerve < was.mind.nerve or now.mind.nerve == 0 }
  } else if ends_cocoa(was, now) {
    now.mind.nerve > was.mind.nerve or now.mind.nerve == 100
  } else {
    now.mind.nerve == was.mind.nerve
  }
}

// Someone who was riding this run has come to the end of it.
pub spec fn ride_ends_on(run: RunId, before: [Child], after: [Child]) -> Bool {
  any was in before {
    was.is_riding_on(run) and every now in after { now.number != was.number or not now.is_riding() }
  }
}

// Nerve changes only by a child's own ride or by cocoa, and a belief about a run changes only when
// a ride on that run ends.
pub spec fn minds_have_causes(before: [Child], after: [Child]) -> Bool {
  every was in before {
    every now in after {
      if now.number == was.number {
        nerve_has_cause(was, now) and every run in 0..run_count {
          now.mind.beliefs[run] == was.mind.beliefs[run] or ride_ends_on(run, before, after)
        }
      }
    }
  }
}

// A child who has just begun a ride is on the start of the run that they chose, and neither the
// cocoa stand nor anyone else is in the way of it.
pub spec fn has_clear_start(rider: Child, crowd: [Child], stand: Vec2) -> Bool {
  if rider.activity is :riding(ride) {
    identical(rider.body.at, runs.start(ride.run))
      and not runs.is_under_stand(ride.run, stand)
      and every other in crowd {
        other.number == rider.number or not runs.is_in_the_way(ride.run, other.body.at)
      }
  }
}

// Whoever is riding either has a clear start, or was on the same run already.
pub spec fn starts_are_clear(before: [Child], after: [Child], stand: Vec2) -> Bool {
  every now in after {
    if now.activity is :riding(ride) {
      has_clear_start(now, after, stand)
        or any was in before { was.number == now.number and was.is_riding_on(ride.run) }
    }
  }
}

// A child has been in one line for 30 seconds, and dares another run that the stand hasn't closed.
pub spec fn has_waited_enough(child: Child, tick: Size, stand: Vec2) -> Bool {
  child.activity is :queueing(since)
    and tick - since >= 30 * day.ticks_per_second
    and child.mind.choice is some(run)
    and any other in 0..run_count {
      other != run and child.mind.dares(other) and not runs.is_under_stand(other, stand)
    }
}

// Such a child sets out for another open run, unless it's time to go home.
pub spec fn leaves_slow_line(was: Child, now: Child, tick: Size, stand: Vec2) -> Bool {
  if has_waited_enough(was, tick, stand) {
    if day.is_home_time(tick) {
      now.activity is :pondering(_)
    } else {
      now.activity is :climbing
        and now.mind.choice is some(run)
        and was.mind.choice != run
        and not runs.is_under_stand(run, stand)
    }
  }
}

// Nobody rides or tumbles into the cocoa stand from outside, unless they're in the air throughout.
pub spec fn keeps_out(was: Child, now: Child, stand: Vec2) -> Bool {
  if cocoa_stand.covers(stand, now.body.at) and not cocoa_stand.covers(stand, was.body.at) {
    (was.is_airborne() and now.is_airborne()) or (was.is_on_foot() and now.is_on_foot())
  }
}

pub spec fn stand_is_solid(before: [Child], after: [Child], stand: Vec2) -> Bool {
  every was in before {
    every now in after {
      if now.number == was.number { keeps_out(was, now, stand) }
    }
  }
}

// Each child is still here with the same sled, unless they were on their way home. Anyone else has
// just arrived, and `arrived` is how many came before.
pub spec fn sleds_stay(before: [Child], after: [Child], arrived: Size) -> Bool {
  (every was in before {
    was.activity is :leaving | :gone or any now in after { now.number == was.number }
  })
    and every now in after {
      now.number >= arrived
        or any was in before { was.number == now.number and was.sled == now.sled }
    }
}

// Everyone on the hill. Other modules can only change a Crowd through these methods, so the rules
// here hold whatever they do.
import bytes { Bytes }
import shading { Vec2 }
import ./child { Body, Child, Sled, SledKind }
import ./day
import ./dice { Dice }
import ./habits { Finish, Surroundings }
import ./lines { Lines }
import ./mind { Mind, RunId, run_count }
import ./ride { Ride }
import ./rules { has_clear_start, nerve_has_cause }
import ./runs
import ./snow { Snow }

pub type Crowd {
  pub readonly children: List<Child> = [],
  pub readonly arrived: Size = 0,
  pub readonly gone_home: Size = 0,
}
  // Each child has the sled that they brought, and no two children have the same one.
  claim every child in @children { child.sled.owner == child.number and child.number < @arrived }
  // allow(slow-guard): a hill has about 1,200 children, and files are read off the page's thread.
  claim every later in 0..@children.size {
    every earlier in 0..later { @children[earlier].sled.owner < @children[later].sled.owner }
  }
  // All the way down, a rider is on the run that they chose, and so believes that they dare it.
  claim every child in @children {
    if child.activity is :riding(ride) { child.mind.choice == ride.run }
  }
  // Every sled that was ever brought is here with its child, or has gone home with them.
  claim @children.size + @gone_home == @arrived

pub Crowd is Bytes

pub fn Crowd.new() -> Crowd { Crowd {} }

pub fn Crowd.admit(edit self, take mind: Mind, kind: SledKind, at: Vec2, home_time: Size) {
  claim @arrived == old @arrived + 1 and @gone_home == old @gone_home
  claim identical(@children[..old @children.size], (old @children)[..])
  claim not @children[old @children.size].is_riding()
  claim @children[old @children.size].number == old @arrived

  @children.push(Child {
    number: @arrived,
    sled: Sled { owner: @arrived, kind },
    mind,
    body: Body { at },
    home_time,
  })

  @arrived += 1
}

// The same children are there with the same sleds, and none of them has begun a ride.
spec fn carries_on(before: [Child], after: [Child]) -> Bool {
  before.size == after.size and every index in 0..before.size {
    after[index].number == before[index].number
      and after[index].sled == before[index].sled
      and if after[index].activity is :riding(ride) { before[index].is_riding_on(ride.run) }
  }
}

// A child's own doings can only change what they believe of a run that they've just come down.
// Nobody joins a line without climbing to it, or is gone without walking off.
spec fn acts_fairly(was: Child, now: Child) -> Bool {
  nerve_has_cause(was, now)
    and (now.activity is not :queueing(_) or was.activity is :climbing | :queueing(_))
    and (not now.is_gone() or was.activity is :leaving | :gone)
    and every run in 0..run_count {
      now.mind.beliefs[run] == was.mind.beliefs[run]
        or (was.is_riding_on(run) and not now.is_riding())
    }
}

// Moves every child on by one tick, and returns the rides that have ended.
pub fn Crowd.act(
  edit self,
  around: Surroundings,
  edit ground: Snow,
  edit dice: Dice,
) -> List<Finish> {
  claim carries_on(old @children, @children)
  claim ground.fallen == old ground.fallen and ground.heaped == old ground.heaped
  claim every index, now in @children { acts_fairly((old @children)[index], now) }
  claim every index, now in @children {
    was = (old @children)[index]
    rules.keeps_out(was, now, around.paths.stand)
      and rules.leaves_slow_line(was, now, around.tick, around.paths.stand)
  }

  claim if day.is_home_time(around.tick) {
    every child in @children { not child.is_seeking_ride() }
  }

  claim every finish in result {
    any index, was in old @children {
      was.is_riding_on(finish.run) and not @children[index].is_riding()
    }
  }

  var finishes = List<Finish>()
  for edit child in @children {
    if habits.act(edit child, around, edit ground, edit dice) is some(finish) {
      finishes.push(finish)
    }
  }

  finishes
}

// Watching changes nothing but a child's mind, and there it leaves alone their nerve and what they
// believe of the runs that weren't ridden.
spec fn may_have_watched(was: Child, now: Child, finishes: [Finish]) -> Bool {
  identical(now, Child { ..was, mind: now.mind })
    and now.mind.nerve == was.mind.nerve
    and every run in 0..run_count {
      now.mind.beliefs[run] == was.mind.beliefs[run] or any finish in finishes { finish.run == run }
    }
}

// A run only comes to look milder or scarier if one of its rides was at least that mild or scary.
spec fn believes_eyes(was: Mind, now: Mind, finishes: [Finish]) -> Bool {
  every run in 0..run_count {
    (before, after) = (was.beliefs[run].fright, now.beliefs[run].fright)
    (after >= before
        or any seen in finishes { seen.run == run and seen.impression.fright <= after })
      and (after <= before
        or any seen in finishes { seen.run == run and seen.impression.fright >= after })
  }
}

// Lets those who were watching some rides learn from them.
pub fn Crowd.witness(edit self, finishes: [Finish], edit dice: Dice) {
  claim carries_on(old @children, @children)
  claim every index, now in @children { may_have_watched((old @children)[index], now, finishes) }
  claim every index, now in @children {
    believes_eyes((old @children)[index].mind, now.mind, finishes)
  }

  for finish in finishes {
    for edit child in @children {
      if habits.notices(child, finish, edit dice) {
        child.mind.watch(finish.run, finish.impression)
      }
    }
  }
}

// Takes out the children who have left the hill, and their sleds with them.
pub fn Crowd.see_off(edit self) {
  claim identical(@children, (old @children).filter(child => not child.is_gone()))
  claim every was in old @children {
    was.is_gone() or any now in @children { now.number == was.number }
  }

  before = @children.size
  @children.retain(child => not child.is_gone())
  @gone_home += before - @children.size
}

// The position in `children` of the child who has this number, if they're still here.
pub fn Crowd.find(self, number: Size) -> Size? {
  index = @children.partition_point(child => child.number < number)
  if @children.get(index)?.number == number { index } else { none }
}

// `stand` is where the cocoa stand is, here and below.
pub fn Crowd.is_blocked(self, run: RunId, stand: Vec2) -> Bool {
  claim result
    == (runs.is_under_stand(run, stand)
      or any child in @children { runs.is_in_the_way(run, child.body.at) })

  runs.is_under_stand(run, stand) or @children.any(child => runs.is_in_the_way(run, child.body.at))
}

// Sends a child down a run, if they're ready and nothing is in the way. This is the only way that a
// ride begins.
pub fn Crowd.push_off(edit self, index: Size, run: RunId, stand: Vec2) -> Bool {
  require index < @children.size
  spec rider = old @children[index]
  spec is_clear = every child in old @children { not runs.is_in_the_way(run, child.body.at) }

  claim result == (rider.is_ready_for(run) and is_clear and not runs.is_under_stand(run, stand))
  claim if result {
    @children[index].activity is :riding(ride)
      and ride.run == run
      and identical(@children[index].body.at, runs.start(run))
      and rider.mind.beliefs[run].fright <= rider.mind.nerve
  } else {
    identical(self, old self)
  }

  claim @children.size == old @children.size and @children[index].sled == rider.sled
  claim may_have_pushed_off(rider, @children[index])
  claim every other in 0..@children.size {
    other == index or identical(@children[other], (old @children)[other])
  }

  if not @children[index].is_ready_for(run) or @is_blocked(run, stand) { return false }
  @children[index].body.at = runs.start(run)
  @children[index].activity = :riding(Ride { run })
  true
}

// A child is either just as they were, or has gone from a line to a ride with the same mind.
spec fn may_have_pushed_off(was: Child, now: Child) -> Bool {
  identical(now, was)
    or (was.activity is :queueing(_)
      and now.is_riding()
      and identical(now, Child { ..was, body: now.body, activity: now.activity }))
}

// Lets whoever has waited longest at each start go, if they can.
pub fn Crowd.serve(edit self, lines: Lines, stand: Vec2) {
  claim @children.size == old @children.size
  claim every index, now in @children { may_have_pushed_off((old @children)[index], now) }
  claim every index, now in @children {
    (old @children)[index].is_riding() or has_clear_start(now, @children, stand)
  }

  for run in 0..run_count {
    // Stepping onto this start doesn't block one that someone else has just stepped onto.
    prove every other in 0..run_count {
      runs.is_in_the_way(other, runs.start(run)) == (other == run)
    } by {
      runs.blocks_one_run(other, run)
    }

    if lines.first(run) is some(index) { _ = @push_off(index, run, stand) }
  }
}

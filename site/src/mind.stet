// What a child dares, what they believe about each run, and which one they've chosen. Other modules
// can only change a Mind through these methods, so the rule here holds whatever they do.
import bytes { Bytes }

pub const run_count = 20
pub type RunId = Int where 0 <= it < run_count

// Nerve and fright are on the same scale, so that one can be compared with the other.
pub type Level = Int where 0 <= it <= 100

// How a ride looked, or felt.
pub data Impression { fright: Level, fun: Level, is_spill: Bool = false }

// A belief that rests on no rides is only a guess from the look of the slope.
pub data Belief { fright: Level, fun: Level, rides_seen: Size = 0 }

pub type Mind {
  pub readonly nerve: Level,
  pub readonly beliefs: List<Belief>,
  pub readonly choice: RunId? = none,
} where beliefs.size == run_count
  // A child's choice is never a run that they believe is beyond their nerve.
  claim if @choice is some(run) { @beliefs[run].fright <= @nerve }

pub Mind is Bytes

pub fn Mind.new(nerve: Level, guess: fn(RunId) -> Belief) -> Mind {
  claim result.nerve == nerve and result.choice is none

  Mind { nerve, beliefs: List.filled_by(run_count, run => guess(run)) }
}

pub fn Mind.dares(self, run: RunId) -> Bool { @beliefs[run].fright <= @nerve }

// A run appeals if it looks fun, and more if it's nearly as much as the child dares. `bother` is
// what the wait and the climb take off that.
pub fn Mind.appeal(self, run: RunId, bother: Int) -> Int {
  @beliefs[run].fun - (@nerve - @beliefs[run].fright) - bother
}

// Chooses the most appealing of the runs that the child dares, or none if they dare none.
pub fn Mind.choose(edit self, bothers: [Int]) {
  require bothers.size == run_count
  claim @nerve == old @nerve and @beliefs == old @beliefs
  claim (@choice is none) == every run in 0..run_count { @beliefs[run].fright > @nerve }
  claim if @choice is some(chosen) {
    every run in 0..run_count {
      @beliefs[run].fright > @nerve
        or @appeal(run, bothers[run]) <= @appeal(chosen, bothers[chosen])
    }
  }

  var best: RunId? = none
  for run in 0..run_count {
    if not @dares(run) { continue }
    if best is some(rival) and @appeal(rival, bothers[rival]) >= @appeal(run, bothers[run]) {
      continue
    }

    best = run
  }

  @choice = best
}

// A level has gone at least a third of the way to another, apart from rounding, and no further.
spec fn moves_toward(was: Level, now: Level, goal: Level) -> Bool {
  min(was, goal) <= now <= max(was, goal) and (goal - now).abs() * 3 <= (goal - was).abs() * 2 + 2
}

// A child has learned from a ride on one run. What they believe of it has moved toward that ride,
// and what they believe of the others is as it was.
pub spec fn learns_only(before: Mind, after: Mind, run: RunId, ride: Impression) -> Bool {
  (was, now) = (before.beliefs[run], after.beliefs[run])
  now.rides_seen > was.rides_seen
    and moves_toward(was.fright, now.fright, ride.fright)
    and moves_toward(was.fun, now.fun, ride.fun)
    and every other in 0..run_count {
      other == run or after.beliefs[other] == before.beliefs[other]
    }
}

// Learns from someone else's ride. If it makes the chosen run look too much, the child backs out.
pub fn Mind.watch(edit self, run: RunId, seen: Impression) {
  claim @nerve == old @nerve
  claim if old @beliefs[run].rides_seen == 0 { @beliefs[run].fright == seen.fright }
  claim learns_only(old self, self, run, seen)
  claim @choice == if old @choice == run and not @dares(run) { none } else { old @choice }

  @beliefs[run] = @beliefs[run].after(seen)
  if @choice == run and @beliefs[run].fright > @nerve { @choice = none }
}

// Learns from the child's own ride. One that they could handle makes them bolder, and a spill or a
// bad scare makes them more careful.
pub fn Mind.reflect(edit self, run: RunId, felt: Impression) {
  claim @choice is none
  claim nerve_follows(old @nerve, @nerve, felt)
  claim learns_only(old self, self, run, felt)

  @nerve = (@nerve + nerve_change(@nerve, felt)).clamp(0, 100)
  @beliefs[run] = @beliefs[run].after(felt).after(felt)
  @choice = none
}

pub spec fn nerve_follows(before: Level, after: Level, felt: Impression) -> Bool {
  if felt.is_spill or felt.fright > before + tolerated_scare {
    after < before or after == 0
  } else {
    after > before or after == 100
  }
}

// A ride can be this much scarier than a child's nerve, and still feel like a triumph.
pub const tolerated_scare = 8

fn nerve_change(nerve: Level, felt: Impression) -> Int {
  if felt.is_spill { return -12 }
  if felt.fright > nerve + tolerated_scare { return -6 }
  if felt.fright > nerve - 15 { 9 } else { 4 }
}

// Cocoa restores a little courage.
pub fn Mind.take_heart(edit self) {
  claim @nerve > old @nerve or @nerve == 100
  claim @beliefs == old @beliefs and @choice == old @choice

  @nerve = min(@nerve + 5, 100)
}

// Gives up on the chosen run, as for a rest.
pub fn Mind.give_up(edit self) {
  claim @choice is none
  claim @nerve == old @nerve and @beliefs == old @beliefs

  @choice = none
}

// The first ride replaces the guess, and each later one counts for at least a third.
fn Belief.after(self, ride: Impression) -> Belief {
  weight = min(@rides_seen, 2)
  Belief {
    fright: (@fright * weight + ride.fright) / (weight + 1),
    fun: (@fun * weight + ride.fun) / (weight + 1),
    rides_seen: @rides_seen + 1,
  }
}

import ./child { Activity, Body, Sled }
import ./cocoa_stand { is_inside }
import ./draw/kid { Kid }
import ./mind { Belief, Level, Mind }
import ./ride { Ride }

const stand: Vec2 = vec2(91, 172)

// This child thinks that every run is just as scary, and just as much fun.
fn child_at(at: Vec2, activity: Activity, nerve: Level = 50, number: Size = 0) -> Child {
  Child {
    number,
    sled: Sled { owner: number, kind: :toboggan },
    mind: Mind.new(nerve, _ => Belief { fright: 10, fun: 50 }),
    body: Body { at },
    home_time: 9999,
    activity,
  }
}

// Lets a child act until something is true of them, with `others` standing in the lines.
fn act_until(edit child: Child, others: [Child], is_done: fn(Child) -> Bool, seconds: F32 = 60) {
  var ground = Snow.new(12, 60), dice = Dice.new(1)
  (routes, lines) = (Paths.new(ground, stand), Lines.of(others))
  for tick in 0..day.ticks(seconds) {
    _ = act(edit child, Surroundings { paths: routes, lines, tick }, edit ground, edit dice)
    if is_done(child) { return }
  }

  panic("the child never got there")
}

// The run that a child picks, `after` so many seconds.
fn choice_at(at: Vec2, others: [Child], after: F32 = 0) -> RunId {
  var child = child_at(at, :pondering(day.ticks(after)))
  act_until(edit child, others, now => now.activity is :climbing)
  child.mind.choice else panic("a climber has chosen")
}

test "a child takes the shorter climb, when the runs all look alike" {
  expect runs.bowl(choice_at(vec2(10, 180), [])) == 0
  expect runs.bowl(choice_at(vec2(310, 180), [])) == 3
}

// Children who joined a line at the first tick.
fn line_for(chosen: RunId, length: Size) -> List<Child> {
  List.filled_by(length, k => {
    var other = child_at(runs.start(chosen), :queueing(0), number: k + 1)
    other.mind.choose(List.filled_by(run_count, run => if run == chosen { 0 } else { 99 }))
    other
  })
}

test "a long line sends a child to another run" {
  favorite = choice_at(vec2(10, 180), [])
  expect choice_at(vec2(10, 180), line_for(favorite, 20)) != favorite
}

test "a short line sends a child to another run if it's standing still, but not if it's moving" {
  at = vec2(10, 180)
  favorite = choice_at(at, [])
  line = line_for(favorite, 1)
  rider = child_at(runs.start(favorite), :riding(Ride { run: favorite, seconds: 0.5 }), number: 9)
  expect choice_at(at, line, after: 20) != favorite
  expect choice_at(at, line + [rider], after: 20) == favorite
}

// This child is at the head of Foxtrot's line, and likes it far better than any other that they
// dare.
fn fan_of_foxtrot(dared: [RunId]) -> Child {
  var child = child_at(runs.place_in_line(7, 0), :queueing(0))
  child.mind = Mind.new(50, run => {
    if run == 7 { return Belief { fright: 50, fun: 100 } }
    Belief { fright: if dared.has(run) { 0 } else { 51 }, fun: 0 }
  })

  child.mind.choose(List.filled(run_count, 0))
  child
}

test "a child who gives up on a line goes all the way to another, and can come back after a ride" {
  var child = fan_of_foxtrot([19])
  act_until(edit child, [], now => now.activity is :queueing(since) and since > 0, seconds: 90)
  expect child.mind.choice == 19

  child.activity = :riding(Ride { run: 19 })
  act_until(edit child, [], now => now.activity is :climbing, seconds: 90)
  expect child.rides == 1 and child.mind.choice == 7
}

test "a child goes on waiting if they dare no other run, or only one that the stand has closed" {
  var child = fan_of_foxtrot(each(List<RunId>(), [8]))
  var ground = Snow.new(12, 60)
  var dice = Dice.new(1)
  (routes, lines) = (Paths.new(ground, runs.start(8)), Lines.of([child]))
  for tick in 0..day.ticks(90) {
    _ = act(edit child, Surroundings { paths: routes, lines, tick }, edit ground, edit dice)
  }

  expect child.activity is :queueing(0) and child.mind.choice == 7
}

test "a mild ride makes a bold child bolder, and a wild one makes a timid child more careful" {
  var bold = child_at(runs.start(2), :riding(Ride { run: 2 }), nerve: 70)
  var timid = child_at(runs.start(10), :riding(Ride { run: 10 }), nerve: 20)
  act_until(edit bold, [], now => now.rides == 1)
  act_until(edit timid, [], now => now.rides == 1)
  expect (bold.mind.nerve, timid.mind.nerve) == (74, 14)
}

test "a cold child fetches cocoa, and comes away braver and staying longer" {
  var child = child_at(vec2(60, 180), :pondering(0))
  child.is_cold = true
  act_until(edit child, [], now => not now.is_cold)
  expect (child.body.at - stand).length() < 18
  expect child.mind.nerve == 55 and child.home_time == 9999 + day.ticks(20)
}

test "a child who dares no run stays put, and goes home without a ride" {
  var child = child_at(vec2(300, 185), :pondering(0), nerve: 9)
  child.home_time = day.ticks(10)
  act_until(edit child, [], now => now.is_gone() or now.activity is :climbing)
  expect child.is_gone() and child.rides == 0
}

test "a child who is still in line at dark goes home, though their turn hasn't come" {
  var child = child_at(runs.place_in_line(7, 0), :queueing(0))
  child.mind = Mind.new(50, run => Belief { fright: if run == 7 { 10 } else { 90 }, fun: 50 })
  child.mind.choose(List.filled(run_count, 0))

  var ground = Snow.new(12, 60), dice = Dice.new(1)
  (routes, lines) = (Paths.new(ground, stand), Lines.of([child]))
  for tick in day.ticks(290)..day.ticks(345) {
    _ = act(edit child, Surroundings { paths: routes, lines, tick }, edit ground, edit dice)
  }

  expect child.is_gone()
}

test "a sled that's sent at the stand from any side spills there, and its rider stays outside" {
  (offset, way) = each(
    (vec2(0, -8), vec2(0, 1)),
    (vec2(0, 2), vec2(0, -1)),
    (vec2(-7, -3), vec2(1, 0)),
    (vec2(7, -3), vec2(-1, 0)),
  )

  var child = child_at(stand + offset, :riding(Ride { run: 4, seconds: 5 }))
  (child.body.velocity, child.body.heading) = (way * each(F32(8), 22), way)
  act_until(edit child, [], now => not now.is_riding())
  expect child.activity is :fallen(_) and (child.body.at - stand - offset).length() <= 2.1
  expect child.mind.nerve == 38 and child.rides == 1

  act_until(edit child, [], now => now.activity is :pondering(_))
  expect child.body.velocity.length() < 0.1 and child.sled.owner == child.number
  for at in [child.body.at, child.body.at + Kid.of(child).sled_place()] {
    expect not is_inside(at, stand)
  }
}

test "a child who spills just above the stand tumbles against it, and not into it" {
  var child = child_at(stand - vec2(0, 7), :fallen(day.ticks(2)))
  child.body.velocity = vec2(0, 20)
  act_until(edit child, [], now => now.activity is :pondering(_))
  expect child.body.at.y < stand.y - 6
}

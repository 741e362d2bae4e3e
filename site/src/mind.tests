// Run 0 looks the mildest, and each run looks five points scarier than the one before.
fn mind_with(nerve: Level) -> Mind {
  Mind.new(nerve, run => Belief { fright: 5 + run * 5, fun: 50 })
}

const no_bother: List<Int> = List.filled(run_count, 0)

test "a child picks the scariest run that they dare, when all else is equal" {
  var mind = mind_with(32)
  mind.choose(no_bother)
  expect mind.choice == 5
}

test "a long wait or climb sends a child to a milder run, and never to a scarier one" {
  var mind = mind_with(32)
  mind.choose(List.filled_by(run_count, run => if run == 5 {
    20
  } else if run > 5 {
    -999
  } else {
    0
  }))

  expect mind.choice == 4
}

test "a child who dares nothing chooses nothing, until they see an easy ride" {
  var mind = mind_with(4)
  mind.choose(no_bother)
  expect mind.choice is none

  mind.watch(12, Impression { fright: 4, fun: 30 })
  mind.choose(no_bother)
  expect mind.choice == 12
}

test "a child backs out after seeing a scary ride on their run" {
  var mind = mind_with(32)
  mind.choose(no_bother)
  mind.watch(4, Impression { fright: 90, fun: 10 })
  expect mind.choice == 5

  mind.watch(5, Impression { fright: 90, fun: 10 })
  expect mind.choice is none
}

test "a run that looked fun wins over one that didn't" {
  var mind = mind_with(32)
  mind.watch(2, Impression { fright: 15, fun: 90 })
  mind.choose(no_bother)
  expect mind.choice == 2
}

fn nerve_after(felt: Impression) -> Level {
  var mind = mind_with(40)
  mind.reflect(3, felt)
  mind.nerve
}

expect nerve_after(Impression { fright: 10, fun: 50 }) == 44
expect nerve_after(Impression { fright: 48, fun: 50 }) == 49
expect nerve_after(Impression { fright: 49, fun: 50 }) == 34
expect nerve_after(Impression { fright: 10, fun: 50, is_spill: true }) == 28

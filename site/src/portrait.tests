import ./day

test "a portrait says what a child is doing, what they dare, and whose groove they've inherited" {
  set_time_limit(3m)
  var world = World.new(1)
  world.step()
  expect Portrait.of(world.crowd.children[0], world).inheritance.starts_with("Nobody has made it")

  for _ in 0..day.ticks(200) { world.step() }

  rider = world.crowd.children.last_where(child => child.is_riding()) else panic("nobody is riding")
  run = run_of(rider) else panic("a rider has a run")
  story = world.history.of(run) else panic("every run has been ridden by now")
  shown = Portrait.of(rider, world)
  expect shown.doing == "Riding {runs.name(run)}!"
  expect shown.inheritance
    == "Its first track was cut by {name_of(story.pioneer)}, who has gone home. It has had {story.rides} rides."
  expect shown.opinions.filter(each => each.verdict == :chosen).map(each => each.run) == [run]
  for each in shown.opinions {
    expect each.run == run or (each.verdict == :feared) == (each.fright > rider.mind.nerve)
  }

  lines = Lines.of(world.crowd.children)
  third = world.crowd.children.first_where(child => {
    child.activity is :queueing(_)
      and child.mind.choice is some(chosen)
      and lines.ahead_of(chosen, child.number) == 2
  }) else panic("no line has three in it")

  expect Portrait.of(third, world).doing.ends_with("with 2 ahead.")
}

test "the card credits a run's first track to the child who set off first, though another passed them" {
  set_time_limit(3m)
  var world = World.new(u32(each(1..9))), first = Map<RunId, Size>()
  for _ in 0..day.ticks(40) {
    world.step()
    for child in world.crowd.children {
      if child.activity is :riding(ride) { _ = first.get_or_insert(ride.run, child.number) }
    }
  }

  newcomer = world.crowd.children.last() else panic("the hill is empty")
  for run, number in first {
    expect inheritance(run, newcomer, world)
      .starts_with("Its first track was cut by {name_of(number)}")
  }
}

import shading { vec2 }
import ./mind { Belief, run_count }

const run: RunId = 7
const stand: Vec2 = vec2(91, 172)

// Adds a child who dares only `run`, and has chosen it.
fn add_to_line(edit crowd: Crowd, at: Vec2) {
  var mind = Mind.new(50, each => Belief { fright: if each == run { 50 } else { 51 }, fun: 50 })
  mind.choose(List.filled(run_count, 0))
  crowd.admit(mind, :toboggan, at, 9999)
  crowd.children[crowd.children.size - 1].activity = :queueing(0)
}

test "the second child waits until the first has slid clear" {
  var crowd = Crowd()
  for _ in 0..2 { add_to_line(edit crowd, runs.place_in_line(run, 0)) }

  expect crowd.push_off(0, run, stand)
  expect not crowd.push_off(1, run, stand)

  crowd.children[0].body.at += vec2(0, 5)
  expect not crowd.push_off(1, run, stand)

  crowd.children[0].body.at += vec2(0, 1)
  expect crowd.push_off(1, run, stand)
}

test "someone who is only walking past blocks the start too" {
  var crowd = Crowd()
  add_to_line(edit crowd, runs.place_in_line(run, 0))
  add_to_line(edit crowd, runs.start(run) + vec2(2, 3))
  crowd.children[1].activity = :climbing
  expect not crowd.push_off(0, run, stand)
}

test "a child waits while the cocoa stand is on their start, but not while it's behind them" {
  var crowd = Crowd()
  add_to_line(edit crowd, runs.place_in_line(run, 0))
  expect not crowd.push_off(0, run, runs.start(run) + vec2(7, 10))
  expect crowd.push_off(0, run, runs.start(run) - vec2(0, 2))
}

test "nobody pushes off from further back in the line, or down a run that they didn't choose" {
  var crowd = Crowd()
  add_to_line(edit crowd, runs.place_in_line(run, 1))
  add_to_line(edit crowd, runs.place_in_line(run + 1, 0))
  expect not crowd.push_off(0, run, stand)
  expect not crowd.push_off(1, run + 1, stand)
}

test "a child who goes home takes their own sled, and can't be found afterward" {
  var crowd = Crowd()
  for _ in 0..3 { add_to_line(edit crowd, vec2(9, 190)) }

  crowd.children[1].activity = :gone
  crowd.see_off()
  expect crowd.children.map(child => child.sled.owner) == [0, 2]
  expect [crowd.find(0), crowd.find(1), crowd.find(2), crowd.find(3)] == [0, none, 1, none]
  expect crowd.gone_home == 1
}

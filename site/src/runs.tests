test "someone on a start is in the way of that run alone" (run: RunId, other: RunId) {
  expect is_in_the_way(other, start(run)) == (other == run)
}

test "nobody in a line is in the way of any run" (run: RunId, other: RunId, ahead: u8) {
  expect not is_in_the_way(other, hill.confine(place_in_line(run, ahead)))
}

test "the ground falls away below every start" {
  for run in 0..run_count {
    expect hill.gradient(start(run) + vec2(0, 2), at => hill.elevation(at)).y < -0.15
  }
}

test "the middle of the summit's bowl starts far higher than the middle of the lowest" {
  expect hill.elevation(start(12)) > hill.elevation(start(2)) * 1.75
}

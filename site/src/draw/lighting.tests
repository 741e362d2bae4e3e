import ./flakes { child_moving }

// Whether a child's hand has a flame in it, and whether they cast a pool of light on the snow.
fn lantern_of(number: Size, hour: F32) -> (Bool, Bool) {
  (child, light) = (child_moving(:climbing, 0, number: number), Light.new(hour, 0))
  figure = Figure { at: child.body.at, shape: :kid(Kid.of(child)) }
  in_hand = figure.color_at(figure.at + vec2(0.75, -0.75), light, black, 0.05)
  pools = gather([figure], [], light)
    .filter(splash => splash.quad.center == figure.at)
    .map(splash => splash.color_at(vec2(0.5, 0.5)))
  (
    in_hand is some(color) and min(color.r, color.g) > 0.9 and color.b < 0.7,
    pools.any(color => color.r > color.b + 0.2),
  )
}

test "after dark, some children carry a lantern, and just those light the snow" {
  lanterns = List.filled_by(200, number => lantern_of(number, 18))
  expect lanterns.all(((has_flame, has_pool)) => has_flame == has_pool)
  expect 40 < lanterns.count(((has_flame, _)) => has_flame) < 80
}

test "no lantern is lit by day" {
  for number in 0..200 { expect lantern_of(number, 13) == (false, false) }
}

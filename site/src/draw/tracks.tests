import ../child { Body, Sled }
import ../mind { Belief, Mind }

test "a child who is tumbling after a spill leaves no boot prints" {
  child = Child {
    number: 0,
    sled: Sled { owner: 0, kind: :toboggan },
    mind: Mind.new(50, _ => Belief { fright: 10, fun: 50 }),
    body: Body { at: vec2(100, 120), velocity: vec2(0, 15), paces: 40.1 },
    home_time: 9999,
    activity: :fallen(9999),
  }

  expect mark_of(child) is none
}

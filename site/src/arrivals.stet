// Who comes to the hill, and when.
import shading { Vec2, smoothstep }
import ./child { SledKind }
import ./crowd { Crowd }
import ./day
import ./dice { Dice }
import ./hill
import ./mind { Belief, Mind, RunId }
import ./runs

// Nobody sets out for another ride after this hour, unless cocoa has made them stay longer.
const last_call: F32 = 18

// How many children arrive in a second. There's a rush at opening time.
pub fn rate(hour: F32) -> F32 {
  rush = smoothstep(day.opening_hour + 0.9, day.opening_hour + 0.2, hour)
  (8.2 + rush * 16) * smoothstep(17.6, 16.9, hour)
}

pub fn welcome(edit crowd: Crowd, at: Vec2, tick: Size, edit dice: Dice) {
  nerve = (8 + (dice.roll() + dice.roll()) * 42).to_int_clamped(0, 100)
  mind = Mind.new(nerve, run => first_guess(run, edit dice))
  kind = SledKind.all[dice.below(SledKind.all.size)]
  stay = min(dice.between(55, 150), (last_call - day.hour(tick)) * day.seconds_per_hour)
  crowd.admit(mind, kind, hill.confine(at), tick + day.ticks(stay))
}

// Until they've seen a run ridden, a child can only judge it by how high it starts.
fn first_guess(run: RunId, edit dice: Dice) -> Belief {
  fright = (hill.elevation(runs.start(run)) - 18) * 1.6 + dice.between(-14, 14)
  Belief { fright: fright.to_int_clamped(0, 100), fun: 55 }
}

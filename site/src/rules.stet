// What may become of the children in one tick. These are only for claims, and never run.
import ./child { Child }

pub spec fn ends_ride(was: Child, now: Child) -> Bool { was.is_riding() and not now.is_riding() }

spec fn ends_cocoa(was: Child, now: Child) -> Bool {
  was.activity is :sipping(..) and now.activity is not :sipping(..)
}

// A spill lowers a child's nerve and cocoa raises it. Only the end of a ride changes it otherwise.
pub spec fn nerve_has_cause(was: Child, now: Child) -> Bool {
  if ends_ride(was, now) {
    if now.activity is :fallen(_) { now.mind.nerve < was.mind.nerve or now.mind.nerve == 0 }
  } else if ends_cocoa(was, now) {
    now.mind.nerve > was.mind.nerve or now.mind.nerve == 100
  } else {
    now.mind.nerve == was.mind.nerve
  }
}

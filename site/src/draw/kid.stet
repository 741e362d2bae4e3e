// How a child and their sled look. Places are measured from the child's feet.
import shading { Quad, Rgb, Vec2, direction, fract, random, rgb, saturate, sin, srgb, vec2 }
import ../child { Child, SledKind }
import ../mind { Level }
import ./ink { Ink, box, disk, oval, stroke }

pub type Pose = upright | seated | sprawled

// `swing` is how far through a step their legs are, and `cheer` how high their arms are. `looks` is
// a random number that picks their skin, hat and sled.
pub data Kid {
  pose: Pose,
  heading: Vec2,
  air: F32,
  swing: F32,
  cheer: F32,
  coat: Rgb,
  sled: SledKind,
  looks: F32,
  has_cocoa: Bool,
}

const coats: [Rgb; 5] = [
  srgb(0x3b4fd8), srgb(0x12a5b8), srgb(0x58b947), srgb(0xffa61e), srgb(0xe8263c),
]

// A coat shows its wearer's nerve, from blue for the most careful to red for the boldest.
pub fn coat_for(nerve: Level) -> Rgb {
  along = saturate((F32(nerve) - 20) / 62) * 4
  band = along.to_int_clamped(0, 3)
  coats[band].mix(coats[band + 1], along - F32(band))
}

pub fn Kid.of(child: Child) -> Kid {
  var kid = Kid {
    pose: if child.activity is :fallen(_) { :sprawled } else { :upright },
    heading: child.body.heading,
    air: 0,
    swing: sin(child.body.paces * 2.4) * saturate(child.body.velocity.length() / 2),
    cheer: 0,
    coat: coat_for(child.mind.nerve),
    sled: child.sled.kind,
    looks: random(child.number + 7),
    has_cocoa: child.activity is :sipping(..),
  }

  // A child who has nerve to spare rides with their arms in the air.
  if child.activity is :riding(ride) {
    spare_nerve = F32(child.mind.nerve - child.mind.beliefs[ride.run].fright)
    (kid.pose, kid.air) = (:seated, ride.air * 1.4)
    kid.cheer = saturate(spare_nerve / 8 - 1.2 + ride.air * 2)
  }

  kid
}

pub fn Kid.has_lantern(self) -> Bool { fract(@looks * 7) < 0.3 }

// The sled is under a rider, and a rope's length behind anyone else.
pub fn Kid.sled_place(self) -> Vec2 {
  if @pose == :seated { Vec2.zero() } else { @heading * vec2(-1.9, -1.4) }
}

pub fn Kid.quad(self, feet: Vec2) -> Quad {
  (low, high) = (vec2(-1.5, -3.5).min(@sled_place() - 1.4), vec2(1.5, 1.2).max(@sled_place() + 1.4))
  half = (high - low) / 2 + 0.4
  Quad {
    center: feet + low.mix(high, 0.5) - vec2(0, @air),
    across: vec2(half.x, 0),
    down: vec2(0, half.y),
  }
}

pub fn Kid.paint(self, edit ink: Ink, from_feet: Vec2, darkness: F32) {
  at = from_feet + vec2(0, @air)
  @paint_sled(edit ink, at)
  if @pose != :seated {
    ink.fill(stroke(at, vec2(0, -1), @sled_place() + @heading * 0.8, 0.04), rgb(0.2, 0.13, 0.08))
  }

  // Someone who is sprawled is drawn as if upright, and then tipped over.
  hips = match @pose {
    :upright => at + vec2(0, 0.8 + @swing.abs() * 0.1)
    :seated => at.rotate(direction(@heading.x * 0.3)) + vec2(0, 0.15)
    :sprawled => (at + vec2(0.6, 0.2)).rotate(direction(-1.4))
  }

  @paint_limbs(edit ink, hips)
  @paint_body(edit ink, hips)
  if @has_cocoa {
    ink.fill(box(hips, vec2(0.3, -0.85), vec2(0.2, 0.22)), shading.white)
    ink.fill(box(hips, vec2(0.3, -1.05), vec2(0.16, 0.06)), rgb(0.15, 0.05, 0.02))
  }

  if @has_lantern() and darkness > 0 {
    flame = disk(hips, vec2(0.75, 0.05 - @cheer * 1.7), 0.28 * darkness)
    ink.fill(flame, shading.black)
    ink.shine(flame, rgb(3, 1.7, 0.6))
  }
}

fn Kid.paint_sled(self, edit ink: Ink, at: Vec2) {
  // The snow is seen at a slant, so whatever lies on it is squashed a little.
  flat = (at - @sled_place()) * vec2(1, 1.25)
  on_sled = vec2(flat.dot(@heading), flat.cross(@heading).abs())
  wood = rgb(0.5, 0.22, 0.06)
  match @sled {
    :toboggan => {
      ink.fill(box(on_sled, Vec2.zero(), vec2(1.1, 0.5)), wood * (0.85 + sin(on_sled.y * 19) * 0.2))
      ink.fill(stroke(on_sled, vec2(1.05, 0), vec2(1.05, 0.38), 0.17), wood * 0.5)
    }
    :flyer => {
      ink.fill(stroke(on_sled, vec2(-1.05, 0.45), vec2(1.1, 0.45), 0.11), rgb(0.55, 0.02, 0.02))
      ink.fill(box(on_sled, vec2(-0.05, 0), vec2(0.8, 0.36)), wood * 1.4)
    }
    :saucer => {
      plastic = rgb(0.3, 0.08, 0.55).mix(rgb(0.75, 0.12, 0.35), fract(@looks * 31))
      ink.fill(disk(on_sled, Vec2.zero(), 0.85), plastic * (0.7 + on_sled.length().powi(3)))
    }
  }
}

// In these two, places are measured from the hips.
fn Kid.paint_limbs(self, edit ink: Ink, at: Vec2) {
  for k in 0..2 {
    side = F32(k) * 2 - 1
    foot = match @pose {
      :upright => vec2(side * 0.2, 0.7) + @heading * vec2(0.4, 0.22) * (@swing * side)
      :seated => vec2(side * 0.25, 0.1) + @heading * vec2(0.85, 0.6)
      :sprawled => vec2(side * 0.6, 0.65)
    }

    hand = vec2(side * (0.66 + @cheer * 0.3), -0.2 - @cheer * 1.55 - @swing * side * 0.14)
    ink.fill(stroke(at, vec2(side * 0.2, 0), foot, 0.19), rgb(0.025, 0.03, 0.07))
    ink.fill(stroke(at, vec2(side * 0.35, -0.85), hand, 0.17), @coat * 0.7)
  }
}

fn Kid.paint_body(self, edit ink: Ink, at: Vec2) {
  head = vec2(@heading.x * 0.1, -1.45)
  skin = rgb(0.95, 0.6, 0.42).mix(rgb(0.22, 0.09, 0.04), fract(@looks * 13).powi(2))
  trim = if @looks < 0.6 { @coat.mix(shading.white, 0.6) } else { rgb(0.9, 0.86, 0.75) }
  ink.fill(oval(at, vec2(0, -0.48), vec2(0.56, 0.7)), @coat * (0.95 - at.x * 0.3))
  ink.fill(stroke(at, vec2(-0.3, -1.02), vec2(0.3, -1.02), 0.13), trim)
  ink.fill(disk(at, head, 0.46), @coat * 0.8)

  // The face slides around the head as it turns, and is hidden from behind.
  face = head + vec2(@heading.x * 0.2, 0.18 + saturate(-@heading.y - 0.2) * 0.7)
  ink.fill(max(oval(at, face, vec2(0.36, 0.29)), disk(at, head, 0.46)), skin)
  ink.fill(disk(at, head + vec2(-@heading.x * 0.16, -0.55), 0.18), trim)
}

// Getting about on foot.
import shading { Vec2, mix, random, sign, sin, vec2 }
import ./child { Body }
import ./day { tick_seconds }
import ./hill
import ./route { Route }
import ./snow { Snow }
import ./surface

// Walks for one tick, in a direction whose length is the share of full speed to go at.
pub fn stride(edit body: Body, way: Vec2, number: Size, edit ground: Snow) {
  // Boots only ever do the opposite of what runners do, and they move no snow.
  claim snow.only_polished(ground, old ground)
  claim every id, cell in ground.cells { cell.units() == (old ground.cells)[id].units() }

  under = ground.cells[hill.cell_at(body.at)]
  footing = mix(0.72, 1, surface.roughness(under)) - surface.slickness(under) * 0.2
  speed = (6.4 + random(number) * 1.6) * footing * (1 + min(way.y, 0) * 0.15)
  body.velocity = body.velocity.mix(way * speed, 0.22)
  body.advance()

  before = body.paces.floor()
  body.paces += body.velocity.length() * tick_seconds
  if body.paces.floor() > before {
    print = hill.cell_at(body.footprint())
    ground.pack(print, 4)
    ground.roughen(print, 26)
  }
}

pub fn stand(edit body: Body) { body.velocity = Vec2.zero() }

// Strolls to a place that's close by, and then stands there.
pub fn settle_at(place: Vec2, edit body: Body, number: Size, edit ground: Snow) {
  if (place - body.at).length() < 0.15 { return stand(edit body) }
  stride(edit body, way_to(place, body) * 0.6, number, edit ground)
}

// Everyone keeps a little to one side of a route, so a path has some width and can shift over time.
pub fn way_along(route: Route, body: Body, number: Size) -> Vec2 {
  phase = body.paces * 0.05 + F32(number % 1000)
  way = route.way_from(body.at + vec2(sin(phase), sin(phase * 1.3)) * 1.9)
  if way == Vec2.zero() { route.way_from(body.at) } else { way }
}

// Heads straight for a place, and slows down to stop there.
fn way_to(place: Vec2, body: Body) -> Vec2 {
  offset = place - body.at
  offset / max(offset.length(), 1.2)
}

pub fn is_on_top(at: Vec2) -> Bool { at.y < hill.brow(at.x) - 1 }

// Follows the top of the hill, behind the lines, until the place is close.
pub fn way_along_top(place: Vec2, body: Body, number: Size) -> Vec2 {
  if (place.x - body.at.x).abs() < 6 { return way_to(place, body) }
  x = body.at.x + sign(place.x - body.at.x) * 5
  way_to(vec2(x, hill.brow(x) - 7 - random(number + 1) * 4), body)
}

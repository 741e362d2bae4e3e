// The routes that everyone shares, which follow the snow as it changes.
import bytes { Bytes }
import shading { Vec2, vec2 }
import ./hill { BowlId }
import ./route { Route }
import ./snow { Snow }

// Children come and go by these ways into the meadow.
pub const gates: [Vec2; 3] = [vec2(5, 188), vec2(hill.width / 2, 199), vec2(hill.width - 5, 188)]

// `stand` is where the cocoa stand is.
pub type Paths {
  terrain: List<F32>,
  to_tops: List<Route>,
  pub readonly to_gate: Route,
  pub readonly to_cocoa: Route,
  pub readonly stand: Vec2,
  turn: Size = 0,
} where to_tops.size == hill.bowl_count

pub Paths is Bytes

pub fn Paths.new(ground: Snow, stand: Vec2) -> Paths {
  terrain = route.survey_terrain()
  efforts = route.survey(ground, terrain, stand)
  Paths {
    terrain,
    to_tops: List.filled_by(hill.bowl_count, bowl => route_to_top(bowl, efforts)),
    to_gate: route_to_gate(efforts),
    to_cocoa: route_to_counter(stand, efforts),
    stand,
  }
}

pub fn Paths.to_top(self, bowl: BowlId) -> read Route { @to_tops[bowl] }

pub fn Paths.is_sound(self) -> Bool {
  route.is_sound_terrain(@terrain)
    and @to_tops.all(way => way.is_sound())
    and @to_gate.is_sound()
    and @to_cocoa.is_sound()
    and (place_for_stand(@stand) - @stand).length() <= 1
    and @turn < hill.bowl_count + 2
}

// As near to a place as the stand can go, with room in front for its customers.
fn place_for_stand(near: Vec2) -> Vec2 {
  x = near.x.clamp(12, hill.width - 12)
  vec2(x, min(max(near.y, hill.skyline(x) + 2), hill.height - 10))
}

pub fn Paths.move_stand(edit self, to: Vec2, ground: Snow) {
  place = place_for_stand(to)
  if replace(edit @stand, place) == place { return }
  @to_cocoa = route_to_counter(@stand, route.survey(ground, @terrain, @stand))
}

// Works out one of the routes afresh. They take turns, so that no tick is slow.
pub fn Paths.refresh(edit self, ground: Snow) {
  efforts = route.survey(ground, @terrain, @stand)
  @turn = (@turn + 1) % (hill.bowl_count + 2)
  match @turn {
    0 => @to_gate = route_to_gate(efforts)
    1 => @to_cocoa = route_to_counter(@stand, efforts)
    else => @to_tops[@turn - 2] = route_to_top(@turn - 2, efforts)
  }
}

// Where customers stand to be served.
pub fn counter_of(stand: Vec2) -> Vec2 { stand + vec2(0, 3) }

fn route_to_counter(stand: Vec2, efforts: [F32]) -> Route {
  Route.new(efforts, at => (at - counter_of(stand)).length_squared() < 4)
}

fn route_to_top(bowl: BowlId, efforts: [F32]) -> Route {
  center = hill.bowl_center(bowl)
  Route.new(
    efforts,
    at => (at.x - center).abs() < hill.bowl_width / 2 and at.y < hill.brow(at.x) - 4,
  )
}

pub fn distance_to_gate(at: Vec2) -> F32 {
  var nearest = F32.max_value()
  for gate in gates { nearest = min(nearest, (at - gate).length_squared()) }
  nearest.sqrt()
}

fn route_to_gate(efforts: [F32]) -> Route { Route.new(efforts, at => distance_to_gate(at) < 2) }

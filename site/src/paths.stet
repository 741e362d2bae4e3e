// The routes that everyone shares, which follow the snow as it changes.
import shading { Vec2, vec2 }
import ./hill { BowlId }
import ./route { Route }
import ./snow { Snow }

// Children come and go by these ways into the meadow.
pub const gates: [Vec2; 3] = [vec2(5, 188), vec2(hill.width / 2, 199), vec2(hill.width - 5, 188)]

pub type Paths {
  terrain: List<F32>,
  to_tops: List<Route>,
  pub readonly to_gate: Route,
  turn: Size = 0,
} where to_tops.size == hill.bowl_count

pub fn Paths.new(ground: Snow) -> Paths {
  terrain = route.survey_terrain()
  efforts = route.survey(ground, terrain)
  Paths {
    terrain,
    to_tops: List.filled_by(hill.bowl_count, bowl => route_to_top(bowl, efforts)),
    to_gate: Route.new(efforts, at => is_at_gate(at)),
  }
}

pub fn Paths.to_top(self, bowl: BowlId) -> read Route { @to_tops[bowl] }

// Works out one of the routes afresh. They take turns, so that no tick is slow.
pub fn Paths.refresh(edit self, ground: Snow) {
  efforts = route.survey(ground, @terrain)
  @turn = (@turn + 1) % (hill.bowl_count + 1)
  if @turn < hill.bowl_count {
    @to_tops[@turn] = route_to_top(@turn, efforts)
  } else {
    @to_gate = Route.new(efforts, at => is_at_gate(at))
  }
}

fn route_to_top(bowl: BowlId, efforts: [F32]) -> Route {
  center = hill.bowl_center(bowl)
  Route.new(
    efforts,
    at => (at.x - center).abs() < hill.bowl_width / 2 and at.y < hill.brow(at.x) - 4,
  )
}

pub fn is_at_gate(at: Vec2, reach: F32 = 2) -> Bool {
  gates.any(gate => (at - gate).length_squared() < reach * reach)
}

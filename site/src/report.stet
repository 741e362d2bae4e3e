// What the page says about the world.
import ./day
import ./world { World }

pub data Tally { day: Int, clock: Text, present: Size, arrived: Size, rides: Int }

pub fn tally(world: World) -> Tally {
  Tally {
    day: day.number(world.tick),
    clock: day.clock(world.tick),
    present: world.crowd.children.size,
    arrived: world.crowd.arrived,
    rides: world.history.rides(),
  }
}

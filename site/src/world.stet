// The whole hill, as it moves on from one tick to the next. Nothing here needs a GPU.
import bytes { Bytes }
import shading { Vec2, vec2 }
import ./arrivals
import ./crowd { Crowd }
import ./day { tick_seconds }
import ./dice { Dice }
import ./habits { Surroundings }
import ./hill
import ./history { History }
import ./lines { Lines }
import ./mind { RunId, run_count }
import ./paths { Paths }
import ./rake
import ./rules
import ./shovel
import ./snow { Snow }
import ./weather { Weather }

pub const early_birds = 480
const ticks_between_routes = 15
const first_stand: Vec2 = vec2(91, 172)

// `revision` goes up whenever the snow may have changed.
pub type World {
  pub readonly snow: Snow,
  pub readonly crowd: Crowd = Crowd(),
  pub readonly tick: Size = 0,
  pub readonly weather: Weather = Weather(),
  pub readonly history: History = History(),
  pub readonly revision: Size = 0,
  pub readonly paths: Paths,
  dice: Dice,
}
  // These hold of each tick and each of the viewer's tools, and of any that's added later.
  claim every method {
    rules.starts_are_clear(old @crowd.children, @crowd.children, @paths.stand)
  }
  claim every method {
    rules.sleds_stay(old @crowd.children, @crowd.children, old @crowd.arrived)
  }
  claim every method {
    rules.minds_have_causes(old @crowd.children, @crowd.children)
  }
  claim every method {
    rules.stand_is_solid(old @crowd.children, @crowd.children, @paths.stand)
  }
  claim every method { @snow.fallen >= old @snow.fallen }
  claim every method except [heap_snow, rake_snow] { @snow.heaped == old @snow.heaped }
  // The picture only redraws the snow when the revision changes.
  claim every pub method { identical(@snow, old @snow) or @revision > old @revision }

pub World is Bytes

// The day begins with some children already at the top, and others on their way up.
pub fn World.new(seed: u32) -> World {
  claim result.snow.heaped == 0

  fresh = Snow.new(12, 60)
  var world = World { paths: Paths.new(fresh, first_stand), snow: fresh, dice: Dice.new(seed) }
  for early in 0..early_birds {
    at = early_place(early, edit world.dice)
    arrivals.welcome(edit world.crowd, at, 0, edit world.dice)
  }

  world
}

fn early_place(early: Int, edit dice: Dice) -> Vec2 {
  if early % 2 == 0 {
    x = dice.between(24, hill.width - 24)
    return vec2(x, hill.brow(x) - dice.between(2, 9))
  }

  vec2(dice.between(10, hill.width - 10), dice.between(hill.foot - 50, hill.height))
}

pub fn World.hour(self) -> F32 { day.hour(@tick) }

pub fn World.heap_snow(edit self, at: Vec2, seconds: F32) {
  // Building a bump neither adds snow to the hill nor takes any away.
  claim @snow.cells.sum(cell => cell.loose + cell.packed)
    == old @snow.cells.sum(cell => cell.loose + cell.packed)

  shovel.heap(at, seconds, edit @snow, edit @dice)
  @revision += 1
}

pub fn World.rake_snow(edit self, at: Vec2, seconds: F32) {
  // Raking neither adds snow to the hill nor takes any away, and it moves nobody.
  claim @snow.cells.sum(cell => cell.loose + cell.packed)
    == old @snow.cells.sum(cell => cell.loose + cell.packed)
  claim identical(@crowd, old @crowd)
  claim @snow.heaped <= old @snow.heaped and snow.only_raked(old @snow, @snow)

  // Bumps that are outside the ring stay.
  claim every id, cell in @snow.cells {
    (hill.center_of(id) - at).length() <= 13 or cell.heaped == (old @snow.cells)[id].heaped
  }

  // The revision also keeps the rake's place among the cells that it scatters snow on. So each
  // stroke goes on from the last, and there's nothing more to save.
  stroke = rake.stroke(at, seconds, day.number(@tick), @snow, edit @dice)
  turns = @snow.rake(stroke.cuts, stroke.fills, @revision)
  @revision += max(turns, 1)
}

pub fn World.send_flurry(edit self, at: Vec2) { @weather.send_flurry(hill.confine(at)) }

pub fn World.stand(self) -> Vec2 { @paths.stand }

pub fn World.is_blocked(self, run: RunId) -> Bool { @crowd.is_blocked(run, @paths.stand) }

pub fn World.move_stand(edit self, to: Vec2) { @paths.move_stand(to, @snow) }

pub fn World.step(edit self) {
  // The hill never loses any snow.
  claim @snow.cells.sum(cell => cell.loose + cell.packed)
    >= old @snow.cells.sum(cell => cell.loose + cell.packed)

  // Children and the weather can move a bump's snow about, but they never make or unmake any.
  claim @snow.cells.sum(cell => cell.heaped) == old @snow.cells.sum(cell => cell.heaped)

  // Nobody is left climbing or waiting for a ride in the dark.
  claim if day.is_home_time(@tick) {
    every child in @crowd.children { not child.is_seeking_ride() }
  }

  // Nobody is kept in a line beyond 30 seconds, if they dare another run that's open.
  claim every was in old @crowd.children {
    every now in @crowd.children {
      if now.number == was.number and rules.has_waited_enough(was, @tick, @paths.stand) {
        now.activity is :climbing | :pondering(_)
      }
    }
  }

  @tick += 1
  @revision += 1
  if @tick % ticks_between_routes == 0 { @paths.refresh(@snow) }
  if @dice.chance(arrivals.rate(@hour()) * tick_seconds) {
    at = paths.gates[@dice.below(paths.gates.size)] + @dice.offset(2)
    arrivals.welcome(edit @crowd, at, @tick, edit @dice)
  }

  // Everyone keeps their position in the crowd, until those who have gone are seen off.
  spec welcomed = @crowd.children
  prove every index, was in old @crowd.children { identical(welcomed[index], was) }

  @move_children()
  spec moved = @crowd.children
  prove every index, was in old @crowd.children {
    moved[index].number == was.number
      and moved[index].sled == was.sled
      and (not moved[index].is_gone() or was.activity is :leaving | :gone)
  }

  prove rules.sleds_stay(old @crowd.children, moved, old @crowd.arrived)

  @weather.step(@tick, edit @snow, edit @dice)
  @crowd.see_off()
}

fn World.move_children(edit self) {
  claim @crowd.children.size == old @crowd.children.size and @crowd.arrived == old @crowd.arrived
  claim if day.is_home_time(@tick) {
    every child in @crowd.children { not child.is_seeking_ride() }
  }

  claim every index, was in old @crowd.children {
    now = @crowd.children[index]
    now.number == was.number
      and now.sled == was.sled
      and (not now.is_gone() or was.activity is :leaving | :gone)
  }

  claim every index, was in old @crowd.children {
    if rules.has_waited_enough(was, @tick, @paths.stand) {
      @crowd.children[index].activity is :climbing | :pondering(_)
    }
  }

  lines = Lines.of(@crowd.children)
  around = Surroundings { paths: @paths, lines, tick: @tick }
  finishes = @crowd.act(around, edit @snow, edit @dice)
  for finish in finishes { @history.count_ride(finish.run) }

  @crowd.witness(finishes, edit @dice)
  @crowd.serve(lines, @paths.stand)
  for child in @crowd.children {
    if child.activity is :riding(ride) { @history.note_rider(ride.run, child.number) }
  }
}

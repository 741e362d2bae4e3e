// A world with someone watching it. This turns their time and their touches into the world's ticks.
import shading { Vec2 }
import ./controls { Tool }
import ./day { tick_seconds }
import ./world { World }

// The world has run for this many seconds before the first frame, so that sleds are already moving.
const head_start: F32 = 4

// `unspent` is the seconds that have passed since the last tick.
pub type Session { pub readonly world: World, pub readonly unspent: F32 }

pub fn Session.new(seed: u32) -> Session {
  Session { world: World.new(seed), unspent: head_start + tick_seconds / 2 }
}

// Lets some of the world's time pass, and shows the world to `after_tick` as it goes.
pub fn Session.pass(edit self, seconds: F32, after_tick: fn(World)) {
  @unspent += seconds
  while @unspent >= tick_seconds {
    @world.step()
    after_tick(@world)
    @unspent -= tick_seconds
  }
}

// Even the quickest tap does something that can be seen.
pub fn Session.press(edit self, tool: Tool, at: Vec2) { @hold(tool, at, 0.4) }

// The tools work in the viewer's time, so they do the same whether the world is paused or hurried.
pub fn Session.hold(edit self, tool: Tool, at: Vec2, seconds: F32) {
  match tool {
    :look => {}
    :bump => @world.heap_snow(at, seconds)
    :flurry => @world.send_flurry(at)
    :cocoa => @world.move_stand(at)
  }
}

// A world with someone watching it. This turns their time and their touches into the world's ticks.
import bytes { Bytes }
import shading { Vec2, vec2 }
import ./child { Child }
import ./controls { Tool }
import ./day { tick_seconds }
import ./world { World }

// The world has run for this many seconds before the first frame, so that sleds are already moving.
pub const head_start: F32 = 4

// `unspent` is the seconds that have passed since the last tick.
pub type Session { pub readonly world: World, pub readonly unspent: F32 }
pub Session is Bytes

pub fn Session.new(seed: u32) -> Session {
  Session { world: World.new(seed), unspent: head_start + tick_seconds / 2 }
}

// Lets some of the world's time pass, and shows the world to `after_tick` as it goes.
pub fn Session.pass(edit self, seconds: F32, after_tick: fn(World)) {
  @unspent += seconds
  while @unspent >= tick_seconds {
    @world.step()
    after_tick(@world)
    @unspent -= tick_seconds
  }
}

// The number of the child who is nearest to a place, unless they're all far from it.
pub fn Session.child_near(self, at: Vec2) -> Size? {
  feet = at + vec2(0, 1.3)
  nearest = try @world.crowd.children.min_by(child => (child.body.at - feet).length_squared())
  if (nearest.body.at - feet).length() < 12 { nearest.number } else { none }
}

// The child who has this number, if they're still on the hill.
pub fn Session.child(self, number: Size?) -> read Child? {
  @world.crowd.children[try @world.crowd.find(try number)]
}

// Where a child is at this moment, which is between ticks.
pub fn Session.place_of(self, child: Child) -> Vec2 {
  child.body.at + child.body.velocity * @unspent
}

// Even the quickest tap does something that can be seen.
pub fn Session.press(edit self, tool: Tool, at: Vec2) { @hold(tool, at, 0.4) }

// The tools work in the viewer's time, so they do the same whether the world is paused or hurried.
pub fn Session.hold(edit self, tool: Tool, at: Vec2, seconds: F32) {
  match tool {
    :look => {}
    :bump => @world.heap_snow(at, seconds)
    :flurry => @world.send_flurry(at)
    :cocoa => @world.move_stand(at)
    :rake => @world.rake_snow(at, seconds)
  }
}

// The page: it steps the world 30 times a second, and draws it on each frame.
import browser
import gpu
import graphics
import ./camera { Camera }
import ./day
import ./draw/picture { Picture }
import ./world { World }

var screen: HTMLCanvasElement? = none
var has_gpu: Bool? = none

// A browser may take its GPU away, as after a long sleep, and then have none for a while.
task find_gpu {
  loop {
    @has_gpu = await gpu.start()
    if @has_gpu == true {
      await gpu.lost()
      @has_gpu = none
    }

    await sleep(2s)
  }
}

task play {
  run while @has_gpu == true and @screen is some(canvas)

  var world = World.new(1), camera = Camera {}, picture = Picture()
  var last_frame = await Window.next_frame(), unspent = day.tick_seconds / 2
  loop {
    now = await Window.next_frame()

    // A hidden tab gets no frames, so the gap is limited.
    unspent += F32(min(now - last_frame, 100.0) / 1000.0)
    last_frame = now
    while unspent >= day.tick_seconds {
      world.step()
      picture.record(world)
      unspent -= day.tick_seconds
    }

    graphics.resize_to_display(canvas)
    camera.resize(F64(canvas.client_width), F64(canvas.client_height))
    picture.draw(canvas, world, unspent, camera.view())
  }
}

view Page() {
  <main>
    <canvas role="img" aria-label="A snowy hill." on.mount={@screen = element}></canvas>
    if @has_gpu == false { <p>"This page needs WebGPU."</p> }
  </main>
}

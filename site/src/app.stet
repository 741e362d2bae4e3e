// The page: it passes what the viewer does to the world, steps the world, and draws it.
import browser
import gpu
import graphics
import widgets/shortcuts
import widgets/tooltips
import ./controls
import ./draw/picture { Picture }
import ./panels
import ./report { Tally }
import ./session { Session }

// A hidden tab gets no frames, so no frame counts for more seconds than this.
const longest_frame = 0.1

var screen: HTMLCanvasElement? = none
var has_gpu: Bool? = none
var gpus_found = 0
var tally: Tally? = none

// A browser may take its GPU away, as after a long sleep, and then have none for a while.
task find_gpu {
  loop {
    @has_gpu = await gpu.start()
    if @has_gpu == true {
      @gpus_found += 1
      await gpu.lost()
      @has_gpu = none
    }

    await sleep(2s)
  }
}

// The session outlasts any one GPU, so the hill remembers even if its picture is lost.
task play {
  run while @gpus_found > 0 and @screen is some(canvas)

  var session = Session.new(1), picture = Picture(), picture_gpu = @gpus_found
  var last_frame = await Window.next_frame()
  loop {
    now = await Window.next_frame()
    seconds = F32(min((now - replace(edit last_frame, now)) / 1000.0, longest_frame))
    if @has_gpu != true { continue }
    if replace(edit picture_gpu, @gpus_found) != @gpus_found { picture = Picture() }

    graphics.resize_to_display(canvas)
    controls.resize(F64(canvas.client_width), F64(canvas.client_height))
    if controls.take_press() is some(at) { session.press(controls.tool, at) }
    if controls.held() is some(at) { session.hold(controls.tool, at, seconds) }
    session.pass(seconds * controls.pace.speed, world => picture.record(world))

    picture.draw(canvas, session.world, session.unspent, controls.camera.view())
    @tally = report.tally(session.world)
  }
}

view Page() {
  var listener = shortcuts.Listener()

  <main
    class="dark"
    on.keydown={if @listener.press(event, panels.commands) is some(order) { panels.obey(order) }}
  >
    <canvas
      class="using-{controls.tool.name}"
      role="application"
      aria-label="A snowy hill, where children ride sleds down polished grooves and climb back up. The arrow keys, plus and minus move the view, and Enter uses the chosen tool in the middle of it."
      tabindex="0"
      on.mount={@screen = element}
      on.keydown={controls.press_key(event)}
      on.pointerdown={controls.press(event)}
      on.pointermove={controls.move(event)}
      on.pointerup={controls.lift(event)}
      on.pointercancel={controls.cancel(event)}
      on.pointerleave={controls.leave()}
      on.wheel.prevent={controls.scroll(event)}
    ></canvas>
    if @has_gpu == false {
      <p class="alert">"This page needs WebGPU."</p>
    } else if @tally is some(tally) {
      <panels.Heading tally={tally}/>
      <panels.Toolbar/>
    }

    <tooltips.Tooltips/>
  </main>
}

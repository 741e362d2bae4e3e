// The page: it passes what the viewer does to the world, steps the world, and draws it.
import browser
import gpu
import graphics
import shading { vec2 }
import widgets/dialog
import widgets/shortcuts
import widgets/toasts
import widgets/tooltips
import ./card { Card }
import ./controls
import ./draw/picture { Picture }
import ./draw/rings { Ring }
import ./hill_menu
import ./keeper
import ./panels
import ./portrait { Portrait }
import ./report { Tally }
import ./session { Session }
import ./tab_lock

// The menu only puts another hill in this one's place once the viewer has said yes, and there's
// just one way to write to the browser's storage. The tabs' lock counts as storage too.
claim before keeper.adopt(_) { dialog.confirm returned true }
claim never uses Storage.set except [keeper.save, tab_lock.take_over]

with keeper.Saves = keeper.BrowserSaves {}

// A hidden tab gets no frames, so no frame counts for more seconds than this.
const longest_frame = 0.1

var screen: HTMLCanvasElement? = none
var has_gpu: Bool? = none
var gpus_found = 0
var tally: Tally? = none
var portrait: Portrait? = none

// A browser may take its GPU away, as after a long sleep, and then have none for a while.
task find_gpu {
  loop {
    @has_gpu = await gpu.start()
    if @has_gpu == true {
      @gpus_found += 1
      if tab_lock.standing == :unclaimed { tab_lock.take_over() }
      await gpu.lost()
      @has_gpu = none
    }

    await sleep(2s)
  }
}

// The session outlasts any one GPU, so the hill remembers even if its picture is lost.
task play {
  run while @screen is some(canvas)

  var session = await keeper.next_hill()
  var picture: Picture? = none, picture_is_of = (0, 0)
  var last_frame = await keeper.next_frame(edit session)
  loop {
    now = await keeper.next_frame(edit session)
    seconds = F32(min((now - replace(edit last_frame, now)) / 1000.0, longest_frame))
    if @has_gpu != true { continue }

    // A picture belongs to one GPU, and has the tracks of one hill.
    subject = (@gpus_found, keeper.hills_shown)
    if replace(edit picture_is_of, subject) != subject { picture = Picture(session.world) }
    if edit picture is some(shown) { play_frame(edit session, edit shown, canvas, seconds) }
  }
}

fn play_frame(
  edit session: Session,
  edit picture: Picture,
  canvas: HTMLCanvasElement,
  seconds: F32,
) {
  graphics.resize_to_display(canvas)
  controls.resize(F64(canvas.client_width), F64(canvas.client_height))
  if keeper.is_keeping and not hill_menu.is_asking {
    use_tool(edit session, seconds)
    session.pass(seconds * controls.pace.speed, world => picture.record(world))
    if controls.pace != :paused { keeper.note_time_passing() }
  } else {
    _ = controls.take_press()
  }

  keep_up_with(session, seconds)
  picture.draw(canvas, session.world, session.unspent, controls.camera.view(), rings(session))
}

fn use_tool(edit session: Session, seconds: F32) {
  if controls.hold(seconds) is some(at) {
    session.hold(controls.tool, at, seconds)
    keeper.note_tool_use()
  }

  at = controls.take_press() else return
  if controls.tool != :look {
    session.press(controls.tool, at)
    return keeper.note_tool_use()
  }

  if session.child_near(at) is some(number) { controls.follow(number) } else { controls.let_go() }
}

// Brings the camera and the words on the page up to date.
fn keep_up_with(session: Session, seconds: F32) {
  @tally = report.tally(session.world)
  followed = session.child(controls.followed)
  @portrait = followed.map(child => Portrait.of(child, session.world))
  if followed is some(child) { controls.track(session.place_of(child), seconds) }
}

fn rings(session: Session) -> List<Ring> {
  var found = List<Ring>()
  if controls.ringed() is some(at) { found.push(Ring { at, radius: controls.tool.reach() }) }

  if session.child(controls.followed) is some(child) {
    found.push(Ring { at: session.place_of(child) - vec2(0, 1.2), radius: 3 })
  }

  found
}

view Page() {
  var listener = shortcuts.Listener()

  <main
    class="dark"
    on.keydown={if @listener.press(event, panels.commands) is some(order) { panels.obey(order) }}
  >
    <canvas
      class="using-{controls.tool.name}"
      role="application"
      aria-label="A snowy hill, where children ride sleds down polished grooves and climb back up. The arrow keys, plus and minus move the view and a ring, and Enter uses the chosen tool in the ring."
      tabindex="0"
      on.mount={@screen = element}
      on.keydown={controls.press_key(event)}
      on.pointerdown={controls.press(event)}
      on.pointermove={controls.move(event)}
      on.pointerup={controls.lift(event)}
      on.pointercancel={controls.cancel(event)}
      on.pointerleave={controls.leave()}
      on.wheel.prevent={controls.scroll(event)}
    ></canvas>
    if @has_gpu == false {
      <p class="alert">"This page needs WebGPU."</p>
    } else if @tally is some(tally) {
      <panels.Heading tally={tally}/>
      <panels.Toolbar/>
      if @portrait is some(child) { <Card child={child}/> }
    } else {
      // Another tab may take over before this one has a hill to show.
      <footer><panels.Notice/></footer>
    }

    <dialog.ConfirmDialog/>
    <toasts.ToastList/>
    <tooltips.Tooltips/>
  </main>
}

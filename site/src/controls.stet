// What the viewer has asked for. The handlers here only take note, and the next frame acts on it.
import shading { Vec2 }
import extra/gestures { Motion }
import ./camera { Camera }
import ./rake
import ./shovel
import ./weather

pub table Tool | label: Str | hint: Str {
  look         | "Look"     | "Pick a child to follow. Drag to look around."
  bump         | "Bump"     | "Press and hold on a run to heap up a bump."
  flurry       | "Flurry"   | "Press anywhere to bury the tracks in fresh snow."
  cocoa        | "Cocoa"    | "Press where the cocoa stand should go."
  rake         | "Rake"     | "Press and hold on a bump or a drift to rake it away."
}

// How far from the pointer a tool's work goes.
pub fn Tool.reach(self) -> F32 {
  match self {
    :look => 3
    :bump => shovel.bump_radius + 1
    :flurry => weather.flurry_radius
    :cocoa => 7
    :rake => rake.reach
  }
}

pub table Pace | label: Str | speed: F32 {
  paused       | "Pause"    | 0
  normal       | "Play"     | 1
  fast         | "Hurry"    | 5
}

const first_tool = Tool.bump

pub var tool = first_tool
pub var pace = Pace.normal
pub var camera = Camera {}

// The number of the child that the camera is following.
pub var followed: Size? = none

// The pointer's position in the window, while it's over the picture.
var pointer: (F64, F64)? = none
var pointers = gestures.Pointers.new()
var is_working = false
var held_seconds: F32 = 0
var fresh_press: Vec2? = none

// Whether the keyboard has aimed since the pointer last did.
var is_aiming_by_key = false

// The seconds for which the camera will go on zooming in on the followed child.
var closing_in: F32 = 0

pub fn choose_tool(chosen: Tool) { @tool = chosen }

pub fn choose_pace(chosen: Pace) { @pace = chosen }

// Forgets all that was asked of the last hill.
pub fn begin_afresh(first_pace: Pace) {
  (@tool, @pace, @camera, @followed) = (first_tool, first_pace, Camera {}, none)
  (@is_working, @fresh_press, @is_aiming_by_key) = (false, none, false)
}

pub fn resize(width: F64, height: F64) {
  if (width, height) != (@camera.width, @camera.height) { @camera.resize(width, height) }
}

pub fn follow(number: Size) {
  (@followed, @closing_in, @is_aiming_by_key) = (number, 1, false)
}

pub fn let_go() { @followed = none }

// Keeps the followed child in view. The camera zooms in at first, and then leaves that to the
// viewer.
pub fn track(at: Vec2, seconds: F32) {
  @closing_in = max(@closing_in - seconds, 0)
  @camera.drift_toward(at, seconds, is_closing_in: @closing_in > 0)
}

fn point(event: PointerEvent) { (@pointer, @is_aiming_by_key) = ((event.x, event.y), false) }

// A second finger turns the touch into a pinch, whatever the tool.
pub fn press(event: PointerEvent) {
  @pointers.press(event)
  point(event)
  @is_working = @tool != :look and event.button == 0 and @pointers.count() == 1
  @held_seconds = 0
}

pub fn move(event: PointerEvent) {
  point(event)
  if @pointers.move(event) is some(motion) and not @is_working {
    @camera.follow(motion)
    if motion.pointer_count == 1 { let_go() }
  }
}

// Letting go of a tool counts as a click, however far it has slid. With Look, a slide is a drag.
pub fn lift(event: PointerEvent) {
  is_tap = @pointers.lift(event)
  if @is_working or (is_tap and @tool == :look) { @fresh_press = hovered() }
  @is_working = false
}

pub fn cancel(event: PointerEvent) {
  @pointers.cancel(event)
  @is_working = false
}

pub fn leave() { @pointer = none }

pub fn scroll(event: PointerEvent) { @camera.follow(gestures.wheel(event, always_zooms: true)) }

pub fn zoom_by(scale: F64) {
  @camera.follow(Motion { x: @camera.width / 2.0, y: @camera.height / 2.0, scale })
}

// The arrows, + and - move the view and the keyboard's aim, and Enter uses the tool there.
pub fn press_key(event: KeyEvent) {
  if gestures.key(event, @camera.width, @camera.height) is some(motion) {
    event.prevent_default()
    @camera.steer(motion)
    if motion.scale == 1.0 { let_go() }
    @is_aiming_by_key = @followed is none
  } else if event.key == "Enter" {
    (@fresh_press, @is_aiming_by_key) = (@camera.aim(), true)
  }
}

// The place on the hill that's under the pointer.
fn hovered() -> Vec2? { @pointer.map(((x, y)) => @camera.place_under(x, y)) }

// Where to ring the tool's reach. Look only needs a ring when there's no pointer to go by.
pub fn ringed() -> Vec2? {
  if @is_aiming_by_key { @camera.aim() } else if @tool != :look { hovered() } else { none }
}

// Notes that a frame's time has passed, and returns the place where the tool is being held down.
// The tool waits a moment before it starts, in case a second finger is on its way.
pub fn hold(seconds: F32) -> Vec2? {
  if not @is_working { return none }
  @held_seconds += seconds
  if @held_seconds > 0.15 { hovered() } else { none }
}

// The place of a tap or a click since the last call.
pub fn take_press() -> Vec2? {
  if @fresh_press is none { none } else { @fresh_press.take() }
}

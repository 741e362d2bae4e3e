// Keeps the page's hill saved in the browser. The hill itself is a local of the task that plays it,
// since a var that large would be copied in every frame. That task takes it from here, and hands
// over a snapshot when one is wanted.
import runs
import tab
import worker
import widgets/toasts
import ./controls
import ./hill_file { Flaw, Save }
import ./session { Session }
import ./soundness { is_sound }
import ./tab_lock

const save_key = "hill"

// This leaves time to write a save, before 10 seconds have gone by since the last.
const routine_wait = 5s

// A run of quick presses is saved once, this long after the last of them.
const settling_time = 500ms

// This goes up whenever one hill takes another's place.
pub var hills_shown = 0

// Whether this tab has taken up the save, and no other has since.
pub var is_keeping = false

// Whether the last try at saving failed.
pub var is_failing = false

// False while the browser may have a good save of some other hill, which it wouldn't hand over.
pub var may_replace_save = false

var has_changed = false
var is_urgent = false
var tool_uses = 0

// A hill that's about to take the present one's place.
var arriving: Session? = none

var snapshot: Save? = none
var is_snapshot_wanted = false

// Waits for a hill to play.
pub fn next_hill() -> Session {
  loop {
    await until @arriving is not none
    if @arriving.take() is some(session) { return session }
  }
}

// Waits for the next frame, and returns its time. A hidden tab has no frames, so this doesn't wait
// for one before it swaps in a new hill or takes a snapshot.
pub fn next_frame(edit session: Session) -> F64 {
  loop {
    frame = await runs.race(
      () => some(await Window.next_frame()),
      () => {
        await until @is_snapshot_wanted or @arriving is not none
        none
      },
    )

    if @arriving is not none { session = await next_hill() }
    if @is_snapshot_wanted {
      @snapshot = Save { session: copy session, is_paused: controls.pace == :paused }
      @is_snapshot_wanted = false
    }

    if frame is some(time) { return time }
  }
}

// The hill as it is at this moment.
pub fn present() -> Save {
  @is_snapshot_wanted = true
  await until not @is_snapshot_wanted
  @snapshot else panic("a snapshot has just been taken")
}

pub fn note_time_passing() { @has_changed = true }

pub fn note_tool_use() { @tool_uses += 1 }

// The viewer has agreed to lose the present hill, and whatever is saved.
pub fn adopt(take save: Save) {
  show(save)
  (@may_replace_save, @has_changed, @is_urgent) = (true, true, true)
}

fn show(take save: Save) {
  controls.begin_afresh(if save.is_paused { :paused } else { :normal })
  @arriving = save.session
  @hills_shown += 1
}

// Losing the hill to another tab stops this, along with any save that's still being prepared.
task keep {
  run while tab_lock.standing == :here

  on_exit(() => (@is_keeping, @is_failing) = (false, false))
  await take_up_save()
  @is_keeping = true
  loop {
    await until @has_changed
    await runs.race(
      () => await sleep(routine_wait),
      () => await until @is_urgent or not tab.visible,
    )
    (@has_changed, @is_urgent) = (false, false)
    @is_failing = not await save()
    if @is_failing {
      @has_changed = true

      // A hidden tab would otherwise try again without a break.
      await runs.race(() => await sleep(routine_wait), () => await until tab.visible)
    }
  }
}

task save_soon {
  restart on @tool_uses, controls.pace == :paused

  @has_changed = true
  await sleep(settling_time)
  @is_urgent = true
}

fn take_up_save() {
  found = await look_for_save()
  @may_replace_save = found is not :unavailable
  @has_changed = true
  match take found {
    :good(save) => show(save)
    :flawed(_) => {
      notice = "The saved hill couldn't be read, so a fresh one has begun."
      toasts.show(notice, kind: :warning, duration: 0s)
      show(first_hill())
    }
    // A tab that's going on again keeps the hill that it has, if there's no other to be had.
    :missing | :unavailable => if @hills_shown == 0 { show(first_hill()) }
  }
}

fn first_hill() -> Save { Save { session: Session.new(1), is_paused: false } }

// A file that's `unavailable` may be a good one all the same.
pub type Finding = good(Save) | flawed(Flaw) | missing | unavailable

// Fetching is behind a port, so that a test can have the browser refuse.
pub port Saves {
  fetch() within forever -> found(List<u8>) | missing | refused
}

pub data BrowserSaves {}

pub BrowserSaves is Saves {
  fn fetch(self) -> Saves.fetch {
    match await Storage.get_file(save_key) {
      :found(file) => :found(await Files.read_bytes(file) else return :refused)
      :missing => :missing
      :failed(_) => :refused
    }
  }
}

fn look_for_save() -> Finding {
  match await Saves.fetch() {
    :found(contents) => await examine(contents)
    :missing => :missing
    else => :unavailable
  }
}

pub fn examine(contents: List<u8>) -> Finding {
  await worker.run(() => finding_in(contents)) else finding_in(contents)
}

fn finding_in(contents: [u8]) -> Finding {
  :good(hill_file.read(contents) catch flaw { return :flawed(flaw) })
}

// Returns whether the hill is now on the disk.
fn save() -> Bool {
  if not @may_replace_save {
    if await look_for_save() is :good(_) | :unavailable { return false }
    @may_replace_save = true
  }

  hill = await present()

  // A worker spares the picture a stutter. A hidden tab has no picture, and may be about to close.
  from_worker = if tab.visible { await worker.run(() => packed(hill)) } else { none }
  contents = (from_worker else packed(hill)) else return false
  await Storage.set_file(save_key, Files.from_bytes(save_key, hill_file.content_type, contents))
}

// A hill that would be refused never takes a good save's place.
fn packed(save: Save) -> List<u8>? {
  claim (result is not none) == is_sound(save.session)
  claim if result is some(file) { hill_file.read(file) returns back and identical(back, save) }

  if is_sound(save.session) { hill_file.write(save) } else { none }
}

// The Hill menu, which begins another hill, passes this one on, or opens someone else's.
import browser
import icons { Icon }
import widgets/dialog
import widgets/menus
import widgets/toasts
import ./day
import ./hill_file { Save }
import ./keeper
import ./session { Session }

// The hill stands still while this is true, so that the question names the right day.
pub var is_asking = false

var chooser: HTMLInputElement? = none
var files_chosen = 0

pub view HillMenu() {
  <div class="segmented">
    <menus.Menu aria-label="Hill">
      view label() {
        <Icon name={icons.mountain_snow}/>
        "Hill"
      }
      <menus.MenuItem disabled={not keeper.is_keeping} on.click={replace_hill(:new)}>
        "New hill"
      </menus.MenuItem>
      <menus.MenuItem on.click={await download()}>"Download"</menus.MenuItem>
      <menus.MenuItem disabled={not keeper.is_keeping} on.click={await choose_file()}>
        "Open"
      </menus.MenuItem>
    </menus.Menu>
  </div>

  // This has to outlast the menu. A new key empties it, so that the same file can be chosen again.
  <input
    type="file"
    hidden
    aria-label="Hill file"
    key={@files_chosen}
    on.mount={@chooser = element}
    on.change={
      for file in event.files { replace_hill(:opened(file)) }
      @files_chosen += 1
    }
  />
}

fn choose_file() {
  if @chooser is some(input) { await input.click() }
}

fn download() {
  save = await keeper.present()
  name = "hill-day-{day.number(save.session.world.tick)}.hill"
  Files.download(Files.from_bytes(name, hill_file.content_type, hill_file.write(save)))
}

type Source = new | opened(File)

action replace_hill(source: Source) {
  restart if running

  match source {
    :new => {
      if not await agrees("Begin a new hill?", "New hill") { return }
      keeper.adopt(Save { session: Session.new(u32(Random.below(1 << 32))), is_paused: false })
    }
    :opened(file) => {
      found = await examine(file)
      :good(save) = found else return toasts.show(refusal(found), kind: :error, duration: 10s)
      title = "Open this file's hill, on Day {day.number(save.session.world.tick)}?"
      if await agrees(title, "Open") { keeper.adopt(Save { ..save, is_paused: true }) }
    }
  }
}

fn examine(file: File) -> keeper.Finding {
  // Something else may be chosen that's too large to read whole, such as a film.
  start =
    await Files.read_bytes(Files.slice(file, 0, hill_file.header_size)) else return :unavailable
  if not hill_file.has_signature(start) { return :flawed(:not_a_hill) }
  await keeper.examine(await Files.read_bytes(file) else return :unavailable)
}

table refusal(found: keeper.Finding) -> Str {
  :flawed(:not_a_hill)        => "That file isn't a hill."
  :flawed(:damaged)           => "That file is damaged, so it can't be opened."
  :flawed(:against_the_rules) => "That file holds a hill that the rules don't allow."
  else                        => "That file couldn't be read."
}

fn agrees(title: Str, accept: Str) -> Bool {
  if not keeper.is_keeping { return false }
  also = if keeper.may_replace_save { "" } else { ", along with any that the browser has saved" }
  @is_asking = true
  on_exit(() => @is_asking = false)
  today = day.number((await keeper.present()).session.world.tick)
  detail = "The hill that's here now, on Day {today}, will be lost{also}."
  await dialog.confirm(title, detail: detail, accept: accept, is_destructive: true)
}

// The question was about a hill that this tab no longer keeps.
task withdraw_question {
  run while not keeper.is_keeping

  replace_hill.stop()
}

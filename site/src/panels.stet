// The words and buttons that lie over the picture.
import icons { Icon }
import extra/zoomable/buttons
import widgets/shortcuts { Command }
import ./camera { most_zoom }
import ./controls { Pace, Tool }
import ./hill_menu { HillMenu }
import ./keeper
import ./report { Tally }
import ./tab_lock

pub view Heading(tally: Tally) {
  <header>
    <h1>"The Hill Remembers"</h1>
    <p class="clock">"Day {tally.day}, {tally.clock}"</p>
    <dl class="tally">
      <div><dt>"on the hill"</dt><dd>{tally.present.with_commas()}</dd></div>
      <div><dt>"have come"</dt><dd>{tally.arrived.with_commas()}</dd></div>
      <div><dt>"rides"</dt><dd>{tally.rides.with_commas()}</dd></div>
    </dl>
    <p class="legend">
      "careful"<span role="img" aria-label="coats run from blue to red"></span>"bold"
    </p>
  </header>
}

pub type Order = use(Tool) | go(Pace)

// These are in the toolbar's order.
pub live commands: List<Command<Order>> = [
  Command { id: Order.use(:look), label: Tool.look.label, keys: "1" },
  Command { id: Order.use(:bump), label: Tool.bump.label, keys: "2" },
  Command { id: Order.use(:flurry), label: Tool.flurry.label, keys: "3" },
  Command { id: Order.use(:cocoa), label: Tool.cocoa.label, keys: "4" },
  Command { id: Order.use(:rake), label: Tool.rake.label, keys: "8" },
  Command { id: Order.go(:paused), label: Pace.paused.label, keys: "5" },
  Command { id: Order.go(:normal), label: Pace.normal.label, keys: "6" },
  Command { id: Order.go(:fast), label: Pace.fast.label, keys: "7" },
]

pub fn obey(order: Order) {
  match order {
    :use(tool) => controls.choose_tool(tool)
    :go(pace) => controls.choose_pace(pace)
  }
}

table icon_for(order: Order) -> icons.Drawing {
  :use(:look)   => icons.eye
  :use(:bump)   => icons.shovel
  :use(:flurry) => icons.cloud_snow
  :use(:cocoa)  => icons.coffee
  :use(:rake)   => icons.broom
  :go(:paused)  => icons.pause
  :go(:normal)  => icons.play
  :go(:fast)    => icons.fast_forward
}

pub view Toolbar() {
  <footer>
    <Notice/>
    <p class="hint" role="status">{controls.tool.hint}</p>
    <div class="buttons">
      <div class="segmented" role="group" aria-label="Tool">
        for command in @commands key command.label {
          if command.id is :use(tool) {
            <OrderButton command={command} is_chosen={tool == controls.tool}>
              {command.label}
            </OrderButton>
          }
        }
      </div>
      <div class="segmented" role="group" aria-label="Time">
        for command in @commands key command.label {
          if command.id is :go(pace) {
            <OrderButton command={command} is_chosen={pace == controls.pace}></OrderButton>
          }
        }
      </div>
      <HillMenu/>
    </div>
  </footer>
  <div class="zoom wide-only">
    <buttons.Buttons
      can_zoom_in={controls.camera.zoom.scale < most_zoom}
      can_zoom_out={controls.camera.zoom.scale > 1.0}
      on.zoom={controls.zoom_by(value)}
    />
  </div>
}

pub view Notice() {
  if tab_lock.standing == :elsewhere {
    <p class="notice" role="alert">
      <span>"The hill is open in another tab, so it stands still here."</span>
      <button class="primary" on.click={tab_lock.take_over()}>"Go on here"</button>
    </p>
  } else if keeper.is_failing {
    <p class="notice" role="alert">
      if keeper.may_replace_save {
        "This hill isn't being saved, because the browser is full or won't allow it."
      } else {
        "This hill isn't being saved, because the browser couldn't read what it has saved before."
      }
    </p>
  }
}

view OrderButton(command: Command<Order>, is_chosen: Bool, children: view()) {
  <button
    aria-label={command.label}
    aria-pressed={is_chosen}
    data-tip={command.label}
    data-tip-keys={command.keys}
    on.click={obey(command.id)}
  >
    <Icon name={icon_for(command.id)}/>
    children()
  </button>
}

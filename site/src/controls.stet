// The buttons that act on the whole tower, and the keyboard.
import icons { Icon }
import widgets/dialog
import widgets/shortcuts { Command }
import ./rules/hand { Tool }
import ./sandbox
import ./shift_list
import ./tray

type Order = choose(Tool) | swing_windows | pause

var listener = shortcuts.Listener()

fn commands() -> List<Command<Order>> {
  Tool.all.map(tool => Command {
    id: Order.choose(tool),
    label: tray.label(tool),
    keys: tray.key(tool),
  })
    + [
      Command { id: Order.swing_windows, label: "Open or shut all windows", keys: "w" },
      Command { id: Order.pause, label: "Pause or resume", keys: "p" },
    ]
}

pub fn press_key(event: KeyEvent) {
  if event.repeat { return }
  if @listener.press(event, commands()) is some(order) { carry_out(order) }
}

fn carry_out(order: Order) {
  match order {
    :choose(tool) => sandbox.choose(tool)
    :swing_windows => sandbox.set_all_windows(not sandbox.are_all_open)
    :pause => sandbox.toggle_pause()
  }
}

action ask_to_start_over() {
  skip if running

  (detail, accept) = if sandbox.shift is none {
    ("All of the night goes back in the tower.", "Refill the tower")
  } else {
    ("The tower, the supplies and the clock go back to how they began.", "Restart the shift")
  }

  sandbox.set_under_dialog(true)
  is_sure = await dialog.confirm("Start over?", detail: detail, accept: accept)
  sandbox.set_under_dialog(false)
  if is_sure { sandbox.start_over() }
}

pub view Controls() {
  pause_label = if sandbox.is_paused { "Resume" } else { "Pause" }

  <section class="slip controls" aria-label="Controls">
    <button
      class="ghost windows"
      disabled={sandbox.is_over}
      data-tip="Skylights too"
      data-tip-keys="W"
      on.click={carry_out(:swing_windows)}
    >
      if sandbox.are_all_open { "Shut all windows" } else { "Open all windows" }
    </button>
    <button class="ghost" aria-haspopup="dialog" on.click={shift_list.open()}>"Shifts"</button>
    <button
      class="ghost icon"
      aria-label={pause_label}
      data-tip={pause_label}
      data-tip-keys="P"
      on.click={carry_out(:pause)}
    >
      if sandbox.is_paused { <Icon name={icons.play}/> } else { <Icon name={icons.pause}/> }
    </button>
    <button
      class="ghost icon"
      aria-label="Start over"
      data-tip="Start over"
      on.click={ask_to_start_over()}
    >
      <Icon name={icons.rotate_ccw}/>
    </button>
  </section>
}

// The keyboard shortcuts.
import browser
import widgets/shortcuts { Command, Listener }
import ./performer
import ./studio

type Shortcut = play | undo | redo

const commands = [
  Command { id: Shortcut.play, label: "Play or pause", keys: "space" },
  Command { id: Shortcut.undo, label: "Undo", keys: "mod+z" },
  Command { id: Shortcut.redo, label: "Redo", keys: "mod+shift+z" },
]

var listener = Listener()

pub fn press(event: KeyEvent) {
  if event.key == " " and is_for_a_control(event) { return }
  match @listener.press(event, commands) else return {
    :play => if not event.repeat { performer.play_or_pause() }
    :undo => studio.act(:undo)
    :redo => studio.act(:redo)
  }
}

// The space bar already presses a button and flips a switch.
fn is_for_a_control(event: KeyEvent) -> Bool {
  target = browser.event_of(event.handle)?.target?.as<HTMLElement>() else return false
  target.matches("button:not([role=tab]), [type=checkbox]")
}

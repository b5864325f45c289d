// The keys that switch tools and undo.
import browser
import widgets/shortcuts
import ./tools { Tool }
import ./undo { undo_in_sight }

type Shortcut = take_up(Tool) | undo

var listener = shortcuts.Listener()

// This draws nothing. The keys work for as long as it's on the page.
pub view Keys(is_garden_showing: Bool) {
  // The window hears a key wherever the focus is, even on a notice that's drawn outside the page.
  task listen { window.on_keydown(event => hear(event, is_garden_showing)) }
}

fn hear(event: KeyboardEvent, is_garden_showing: Bool) {
  if document.query_selector("dialog[open]") is not none { return }
  key = KeyEvent {
    key: event.key,
    code: event.code,
    shift: event.shift_key,
    ctrl: event.ctrl_key,
    alt: event.alt_key,
    meta: event.meta_key,
    // The menu of summers counts as a text field, but the garden's tools need these letters more.
    in_text_field: event.in_text_field and not is_garden_showing,
  }

  shortcut = @listener.press(key, commands()) else return
  event.prevent_default()
  match shortcut {
    :take_up(tool) => tools.take_up(tool)
    // A tour of the ponds wouldn't show what was undone. And there's no redo, so a key that's held
    // a little long mustn't empty the week.
    :undo => if is_garden_showing and not event.repeat { undo_in_sight() }
  }
}

fn commands() -> List<shortcuts.Command<Shortcut>> {
  for_tools = Tool.all.map(tool => {
    shortcuts.Command { id: Shortcut.take_up(tool), label: tool.label, keys: tool.keys }
  })

  for_tools + [shortcuts.Command { id: Shortcut.undo, label: "Undo", keys: "u" }]
}

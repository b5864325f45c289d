// What becomes of a saved game that can't be read, and all that the keeper is told of it. It's set
// aside under another key. If there's no room for that, it's stuck, and the game's slot saves
// nothing over it. The slot would make the copy itself, but doesn't say whether it had room.
import json
import storage
import widgets/toasts
import ./game { save_key }
import ./rules/village { Village }

pub var stuck_save: Text? = none

// The last text that the keeper was told had been set aside.
var announced: Text? = none

// A slot that has failed to save doesn't follow other tabs, one of which may deal with the damage.
live other_tabs = storage.watch(save_key, on.outside_change: forget_stuck_save_if_gone())

// Reading a long game is slow, so this looks at the saved text only if it `may_be_damaged`.
pub fn attempt(may_be_damaged: Bool) {
  @stuck_save = none
  if not may_be_damaged { return }
  text = damaged_text() else return
  if set_aside(text) { announce_once(text) } else { @stuck_save = text }
}

fn damaged_text() -> Text? {
  text = try Storage.get(:local, save_key)
  if json.try_decode<Village>(text) is none { text } else { none }
}

// Returns false if there's no room. These are the keys where the slot looks for a copy.
fn set_aside(text: Str) -> Bool {
  var key = "{save_key}.unread", number = 1
  while Storage.get(:local, key) is some(kept) {
    if kept == text { return true }
    number += 1
    key = "{save_key}.unread.{number}"
  }

  Storage.set(:local, key, text)
}

// Removes the saved text, unless it's no longer the one that the keeper agreed to lose.
pub fn discard(text: Str) {
  if Storage.get(:local, save_key) == text { _ = Storage.set(:local, save_key, none) }
}

fn forget_stuck_save_if_gone() {
  if @stuck_save is not none and Storage.get(:local, save_key) != @stuck_save { @stuck_save = none }
}

fn announce_once(text: Str) {
  if @announced == text { return }
  @announced = text
  notice = "Your saved game couldn't be read. It has been set aside, and this is a new one."
  toasts.show(notice, kind: :warning, duration: 0s)
}

// Start over adds this to its question while a save is stuck.
pub const discard_warning = "The saved game that couldn't be read is discarded, for good."

pub view StuckSaveAlert() {
  if @stuck_save is not none {
    <p class="alert warning" role="alert">
      "Your saved game couldn't be read, and there's no room to set it aside. Start over will "
      "discard it. While it's in the way, nothing that you play is saved."
    </p>
  }
}

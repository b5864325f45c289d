// What a click on a fish does, and taking it back.
import browser
import icons { Icon }
import widgets/shortcuts
import ../game
import ../rules/fish { Plan }
import ../rules/history { Barrier, Step }

pub table Tool | label: Str | keys: Str | hint: Str {
  inspect      | "Inspect"  | "i"       | "Pick a fish, in the pond or below, to lift it into the bowl."
  keep         | "Keep"     | "k"       | "Pick the fish you hope to keep. Pick again to undo."
  offer        | "Offer"    | "o"       | "Pick fish to offer to the neighbors. Pick again to undo."
}

pub var in_hand = Tool.inspect
var listener = shortcuts.Listener()

pub fn reset() { @in_hand = :inspect }

type Shortcut = take_up(Tool) | undo

// The window hears a key wherever the focus is, even on a notice that's drawn outside the page.
pub fn listen() { window.on_keydown(event => hear(event)) }

fn hear(event: KeyboardEvent) {
  if document.query_selector("dialog[open]") is not none { return }
  key = KeyEvent {
    key: event.key,
    code: event.code,
    shift: event.shift_key,
    ctrl: event.ctrl_key,
    alt: event.alt_key,
    meta: event.meta_key,
    // The menu of summers counts as a text field, but the tools need these letters more.
    in_text_field: event.in_text_field and not is_toolbar_drawn(),
  }

  var commands = Tool.all.map(tool => {
    shortcuts.Command { id: Shortcut.take_up(tool), label: tool.label, keys: tool.keys }
  })

  commands.push(shortcuts.Command { id: Shortcut.undo, label: "Undo", keys: "u" })
  shortcut = @listener.press(key, commands) else return
  event.prevent_default()
  match shortcut {
    :take_up(tool) => @in_hand = tool
    // There's no redo, so a key that's held a little long mustn't empty the week.
    :undo => if not event.repeat { undo_in_sight() }
  }
}

fn is_toolbar_drawn() -> Bool { document.query_selector("#undo-note") is not none }

// Nothing is undone unseen. The toolbar may have scrolled away, and a tour of the ponds has none.
fn undo_in_sight() {
  if not is_toolbar_drawn() { return }
  if game.history.latest() is none { return }
  game.undo()
  Window.scroll_into_view("undo-note")
}

fn deed(step: Step) -> Text {
  match step.move {
    :feed(food) => "feeding {food.name}"
    :set_plan(id, plan) | :toggle_plan(id, plan) =>
      "{marking(step.before.plans[id], plan)} {game.summer.brood[id].name}"
    :offer_undecided => "“Offer all but keepers”"
    :withdraw_offers => "“Take offers back”"
    :inspect(_) | :restore(_) | :end_week | :spawn(_, _, _) => panic("that's never a step")
  }
}

table marking(had: Plan, picked: Plan) -> Str {
  :undecided or :offer | :keep  => "keeping"
  :undecided or :keep  | :offer => "offering"
  _                    | _      => "unmarking"
}

table why_no_undo(barrier: Barrier) -> Str {
  :hatched_or_loaded => "No meal or mark to undo since hatching or reloading."
  :week_ended        => "No meal or mark to undo. Last week is final."
  :other_tab_played  => "No meal or mark to undo since another tab played."
}

pub view Toolbar() {
  live can_undo = game.history.latest() is not none

  <div class="row toolbar">
    <div class="segmented" role="group" aria-label="What picking a fish does">
      for tool in Tool.all {
        <button
          aria-pressed={tool == @in_hand}
          aria-keyshortcuts={tool.keys}
          data-tip={tool.label}
          data-tip-keys={tool.keys.upper_ascii()}
          on.click={@in_hand = tool}
        >
          match tool {
            :inspect => <Icon name={icons.search}/>
            :keep => <Icon name={icons.star}/>
            :offer => <Icon name={icons.gift}/>
          }
          {tool.label}
        </button>
      }
    </div>
    <button
      disabled={not @can_undo}
      aria-describedby="undo-note"
      aria-keyshortcuts="u"
      data-tip="Undo"
      data-tip-keys="U"
      on.click={game.undo()}
    >
      <Icon name={icons.undo_2}/>
      "Undo"
    </button>
    <div class="hints">
      <span class="muted">{@in_hand.hint}</span>
      <small id="undo-note">
        <span class="undone" role="status">
          if game.history.just_undone is some(step) { "Undid {deed(step)}. " }
        </span>
        if not @can_undo { <span>{why_no_undo(game.history.barrier)}</span> }
      </small>
    </div>
  </div>
}

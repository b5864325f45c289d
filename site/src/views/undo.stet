// Undo's button, and the line that says what it took back or why it can't.
import icons { Icon }
import ../game
import ../rules/fish { Plan }
import ../rules/history { Barrier, Step }

live can_undo = game.history.latest() is not none

pub view UndoButton() {
  <button
    disabled={not @can_undo}
    aria-describedby="undo-note"
    aria-keyshortcuts="u"
    data-tip="Undo"
    data-tip-keys="U"
    on.click={game.undo()}
  >
    <Icon name={icons.undo_2}/>
    "Undo"
  </button>
}

pub view UndoNote() {
  <small id="undo-note">
    <span class="undone" role="status">
      if game.history.just_undone is some(step) { "Undid {deed(step)}. " }
    </span>
    if not @can_undo { <span>{why_no_undo(game.history.barrier)}</span> }
  </small>
}

// A key can be pressed when the note has scrolled away, and nothing should be undone unseen.
pub fn undo_in_sight() {
  if not @can_undo { return }
  game.undo()
  Window.scroll_into_view("undo-note")
}

fn deed(step: Step) -> Text {
  match step.move {
    :feed(food) => "feeding {food.name}"
    :set_plan(id, plan) | :toggle_plan(id, plan) =>
      "{marking(step.before.plans[id], plan)} {game.summer.brood[id].name}"
    :offer_undecided => "“Offer all but keepers”"
    :withdraw_offers => "“Take offers back”"
    :inspect(_) | :restore(_) | :end_week | :spawn(_, _, _) => panic("that's never a step")
  }
}

table marking(had: Plan, picked: Plan) -> Str {
  :undecided or :offer | :keep  => "keeping"
  :undecided or :keep  | :offer => "offering"
  _                    | _      => "unmarking"
}

table why_no_undo(barrier: Barrier) -> Str {
  :hatched_or_loaded => "No meal or mark to undo since hatching or reloading."
  :week_ended        => "No meal or mark to undo. Last week is final."
  :other_tab_played  => "No meal or mark to undo since another tab played."
}

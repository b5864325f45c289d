// The week's work, in the order that it's usually done.
import icons { Icon }
import ../game
import ../rules/calendar { last_week }
import ../rules/fish { is_granted }
import ../rules/growth { Food, growth_rate }
import ../rules/neighbors { callers }
import ../rules/summer { inspections_a_week }
import ./news { News }
import ./parents { Parents }
import ./wishes { Wishes, a_clear }

pub view Chores() {
  <aside class="chores" aria-label="This week">
    <News/>
    <Feeding/>
    <Looking/>
    <Giving/>
    <WeeksEnd/>
    <Wishes/>
    <Parents/>
  </aside>
}

table effect(food: Food) -> Str {
  :flakes     => "Plain fare"
  :bloodworms => "Rich, messy"
  :duckweed   => "Lean, clean"
}

view Feeding() {
  <section>
    <h2>"Feed them"</h2>
    <div class="foods">
      for food in Food.all {
        tins = game.summer.tins_left(food)
        <button
          class="plain food"
          aria-label="Feed {food.name}"
          aria-pressed={game.summer.meal() == food}
          disabled={game.summer.meal() is not none or tins == 0}
          on.click={game.feed(food)}
        >
          <strong>{food.label}</strong>
          <small>{effect(food)}</small>
          <small class="tins">
            if food == :flakes { "Plenty" } else { "{tins} left" }
          </small>
          <small class="yield">
            "{growth_rate(game.summer.crowding(food, game.year), food)}% growth"
          </small>
        </button>
      }
    </div>
  </section>
}

view Looking() {
  live left = game.summer.inspections_left()

  <section>
    <h2>"Inspect a few"</h2>
    <p class="dips">
      for dip in 0..inspections_a_week { <i class.spent={dip >= @left}></i> }
      <span>"{@left.with_noun("look", "looks")} in the bowl left"</span>
    </p>
  </section>
}

view Giving() {
  live offered = game.summer.offered_count()
  live most = game.summer.most_gifts()
  live has_undecided = game.summer.brood.any(fish => fish.is_home() and fish.plan == :undecided)

  <section>
    <h2>"Give some away"</h2>
    if @most == 0 {
      <p class="muted">"You're down to your six. Now there's only feeding and waiting."</p>
    } else {
      <ul class="callers">
        for neighbor in callers(game.summer.week) {
          <li>
            <strong>{neighbor.title}</strong>
            if is_granted(game.summer.brood, neighbor) {
              " wants {neighbor.taste}."
            } else {
              " wants {a_clear(neighbor.wish(game.year))} first, then {neighbor.taste}."
            }
          </li>
        }
      </ul>
      <p class="offers">
        if game.summer.week == last_week {
          "{@offered} on offer, and {@most} must go."
        } else if @offered > @most {
          "{@offered} on offer. They'll pick the {@most} they like best."
        } else {
          "{@offered} on offer. They'll take up to {@most} this week."
        }
      </p>
      <div class="row">
        <button class="small" disabled={not @has_undecided} on.click={game.offer_undecided()}>
          "Offer all but keepers"
        </button>
        <button class="small ghost" disabled={@offered == 0} on.click={game.withdraw_offers()}>
          "Take offers back"
        </button>
      </div>
    }
  </section>
}

view WeeksEnd() {
  live food = game.summer.meal() else Food.flakes
  live crowding = game.summer.crowding(@food, game.year)
  live obstacle = game.summer.obstacle()

  <section class="weeks-end" class.crowded={@crowding > 100}>
    <dl class="forecast">
      <div><dt>"Pond"</dt><dd>"{@crowding}% full"</dd></div>
      <div><dt>"Growth on {@food.name}"</dt><dd>"{growth_rate(@crowding, @food)}%"</dd></div>
    </dl>
    <div class="gauge"><span style.width="{min(100, @crowding / 2)}%"></span></div>
    <button
      class="primary"
      data-no-repeat=""
      disabled={@obstacle is not none}
      on.click={game.end_week()}
    >
      if game.summer.week == last_week { "End the summer" } else { "End the week" }
      <Icon name={icons.arrow_right}/>
    </button>
    <small class="advice">
      if @obstacle is some(obstacle) {
        {obstacle.message}
      } else if @crowding > 100 {
        "Growth lost to crowding is never made up."
      } else {
        "There's room for them all to grow."
      }
    </small>
  </section>
}

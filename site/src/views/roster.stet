// The keeper's notebook, with a card for each fish at home.
import ../rules/fish { Fish, Plan }
import ../rules/judging { Variety, clear_variety }
import ./portrait { Portrait }

pub view Roster(shoal: List<Fish>, edit noticed: Int?, on.pick: Int) {
  <ul class="roster" class.thinned={shoal.size <= 24} class.few={shoal.size <= 12}>
    for fish in shoal {
      variety = sketched_variety(fish)
      <li>
        <button
          class="plain plan-{fish.plan.name}"
          aria-label={fish.name}
          aria-description={description(fish.plan, variety)}
          class.noticed={@noticed == fish.id}
          on.pointerenter={@noticed = fish.id}
          on.pointerleave={@noticed = none}
          on.focus={@noticed = fish.id}
          on.blur={if @noticed == fish.id { @noticed = none }}
          on.click={on.pick(fish.id)}
        >
          match fish.plan {
            :keep => <span class="mark">"★"</span>
            :offer => <span class="mark">"➜"</span>
            :undecided => {}
          }
          <Sketch fish={fish}/>
          <span class="name">{fish.name}</span>
          if variety is some(known) { <small class="variety">{known.label}</small> }
        </button>
      </li>
    }
  </ul>
}

// The notebook only knows how a fish looked when it was last in the bowl.
view Sketch(fish: Fish) {
  if fish.remembered_look() is some(look) and fish.inspection is some(inspection) {
    <Portrait look={look}/>
    <small class="sketched">"wk {inspection.week}"</small>
  } else {
    <span class="unseen">"?"</span>
  }
}

fn sketched_variety(fish: Fish) -> Variety? { clear_variety(try fish.remembered_look()) }

fn description(plan: Plan, variety: Variety?) -> Text {
  if variety is some(known) { "{known.label}, {plan.name}" } else { plan.name }
}

// The keeper's notebook, with a card for each fish at home.
import ../rules/fish { Fish }

pub view Roster(shoal: List<Fish>, on.pick: Int) {
  <ul class="roster" class.thinned={shoal.size <= 24} class.few={shoal.size <= 12}>
    for fish in shoal {
      <li>
        <button
          class="plain plan-{fish.plan.name}"
          aria-label={fish.name}
          aria-description={fish.plan.name}
          on.click={on.pick(fish.id)}
        >
          <span class="unseen">"?"</span>
          <span class="name">{fish.name}</span>
        </button>
      </li>
    }
  </ul>
}

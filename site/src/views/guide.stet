import ../rules/judging { Variety }
import ../rules/record { points_a_wish }
import ../rules/specimens { specimen }
import ./portrait { Portrait }
import ./titled_dialog { TitledDialog }

pub view Guide(on.close) {
  <TitledDialog
    class="guide"
    title="The keeper's guide"
    aria-label="The keeper's guide"
    on.close={on.close()}
  >
    <div class="lore">
      <p>
        <strong>"What shows is true. "</strong>
        "Each fish hatches with its adult pattern, under bronze that clears from the flanks up, at a pace "
        "it has from its parents. Red and white together are a good sign."
      </p>
      <p>
        <strong>"Waiting has a price. "</strong>
        "Once the pond is over 100% full, every fish in it grows less. The neighbors take up to six a "
        "week, and in the tenth they take all but your six."
      </p>
      <p>
        <strong>"The neighbors can't peek. "</strong>
        "They take turns choosing from what you offer, by how it looks that day. Any they pass over "
        "stay with you, and you can offer them again."
      </p>
    </div>
    <h3>"Wishes and favors"</h3>
    <div class="lore">
      <p>
        <strong>"Only a clear fish will do. "</strong>
        "Each summer, each neighbor wishes for one variety, and the wishes repeat every three summers. "
        "A fish is clear once it has no bronze left, and the bowl then names its variety. One that "
        "leaves with any bronze grants nothing. Open wishes lapse at summer's end."
      </p>
      <p>
        <strong>"Wishes come first. "</strong>
        "Offer the fish in a week when that neighbor calls. In calling order, each caller whose wish is "
        "open takes their favorite of that variety, and then the usual turns begin. Both kinds of gift "
        "count toward the week's limit, and you're always left six."
      </p>
      <p>
        <strong>"Each wish earns {points_a_wish} points and a favor. "</strong>
        "The points go in the summer's total, which the Record keeps. A favor lasts until you spend it, "
        "by hatching a brood from one of your six and any fish, of any summer, in that neighbor's pond. "
        "The borrowed fish stays there."
      </p>
    </div>
    <h3>"Undo"</h3>
    <div class="lore">
      <p>
        <strong>"A slip can be taken back. "</strong>
        "Undo takes back this week's meal and marks, a move at a time, latest first. Your marks, your "
        "tins and the forecast are then as they were. There's no redo."
      </p>
      <p>
        <strong>"What you've seen stays seen. "</strong>
        "Undo passes over looks in the bowl, which stay spent and keep their sketches. It can't take "
        "back the end of a week, a hatching or starting over."
      </p>
      <p>
        <strong>"It remembers only this visit. "</strong>
        "What you undo is saved. But after a reload, or once you've played in another tab, there's "
        "nothing left to take back."
      </p>
    </div>
    <h3>"What the judges look for"</h3>
    <p class="muted">
      "A grown fish earns up to 50 points for its pattern, 30 for its size and 20 for its tail."
    </p>
    <p class="muted">
      "Red flecks of under eight patches don't count as markings, though they do count toward how red "
      "a fish is. A patch is about the size of one scale, and a fish has 300. So the smallest marking "
      "is a spot about three scales across, or nearly 3% of the fish."
    </p>
    <ul class="varieties">
      for variety in Variety.all {
        <li>
          <Portrait look={specimen(variety)}/>
          <strong>"{variety.label}, {variety.points}"</strong>
          <small>{variety.description}</small>
        </li>
      }
    </ul>
    <p class="muted wide-only">
      <kbd>"I"</kbd> ", "
      <kbd>"K"</kbd>
      " and "
      <kbd>"O"</kbd>
      " switch between Inspect, Keep and Offer. "
      <kbd>"U"</kbd>
      " is Undo, except while a dialog is open."
    </p>
  </TitledDialog>
}

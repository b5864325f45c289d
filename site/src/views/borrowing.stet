// The ponds of those who owe a favor, one brood at a time.
import widgets/tabs
import ../game
import ../rules/fish { fish_in }
import ../rules/neighbors { Neighbor }
import ../rules/village { Pick }
import ./breeders { Candidate, Pairing }
import ./titled_dialog { TitledDialog }
import ./wishes { NextWishList }

pub view Borrowing(debtors: List<Neighbor>, chosen: List<Pick>, on.pick: Pick, on.close) {
  var lender = debtors[0]
  var year = game.year
  live shoal = fish_in(game.village.brood_of(@year), :neighbor(@lender))

  <TitledDialog
    class="borrowing"
    title="Call in a favor"
    aria-label="The fish you can borrow"
    on.close={on.close()}
  >
    <h3>"Next summer's wishes"</h3>
    <NextWishList/>
    <div class="row">
      <tabs.Tabs
        id="lenders"
        aria-label="Who owes you"
        items={debtors}
        selected={@lender}
        on.select={@lender = value}
      >
        view label(neighbor) { {neighbor.title} }
      </tabs.Tabs>
      if game.year > 1 {
        <select class="end" aria-label="Hatched in" value={edit @year}>
          for past in 1..=game.year { <option value="{past}">"Summer {past}"</option> }
        </select>
      }
    </div>
    <tabs.Panel id="lenders">
      if @shoal.is_empty() { <p class="muted">"None of this brood came here."</p> }
      <Pairing>
        for pick in @shoal.map(fish => Pick { year: @year, id: fish.id }) key pick {
          <Candidate
            pick={pick}
            is_chosen={chosen.has(pick)}
            data-no-repeat=""
            on.pick={on.pick(pick)}
          />
        }
      </Pairing>
    </tabs.Panel>
  </TitledDialog>
}

// The parents of this summer's brood.
import ../game
import ./breeders { Pairing, ParentCard }

pub view Parents() {
  <section>
    <h2>"Their parents"</h2>
    <Pairing class="parents">
      <ParentCard parent={game.village.mother}/>
      <ParentCard parent={game.village.father}/>
    </Pairing>
  </section>
}

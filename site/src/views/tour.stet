// The walk round the village at summer's end.
import widgets/tabs
import ../rules/calendar { Year, summers_end }
import ../rules/fish { Fish, Pond, fish_in }
import ../rules/neighbors { Neighbor }
import ../rules/reckoning { Entry, Reckoning }
import ../rules/record { Tally }
import ../scene/scenery { Setting }
import ../scene/stage { Resident }
import ./grown { Hindsight, ThenAndNow }
import ./pond { PondCanvas }
import ./wishes { WishOutcomes }

table setting_of(pond: Pond) -> Setting {
  :home                => :garden
  :millpond            => :mill
  :neighbor(:akane)    => :maple
  :neighbor(:whitlock) => :slate
  :neighbor(:pia)      => :fountain
  :neighbor(:bram)     => :farm
}

fn sign_for(pond: Pond) -> Str {
  match pond {
    :home => "Your pond"
    :millpond => "The millpond"
    :neighbor(neighbor) => neighbor.title
  }
}

table greeting(pond: Pond) -> Str {
  :home                => "Here are the six you chose. Now walk down the lane, and see what you let go."
  :millpond            => "The six you kept that year moved here, to make room for the next brood."
  :neighbor(:akane)    => "“I have my tea out here every morning now. I do hope you don't miss them.”"
  :neighbor(:whitlock) => "“One reasons from the evidence to hand. The rest is up to the fish.”"
  :neighbor(:pia)      => "“I told you the tails would grow! No take-backs.”"
  :neighbor(:bram)     => "“Never minded about the colors. Good eaters, every one.”"
}

pub view Tour(brood: List<Fish>, year: Year, children: view()) {
  live reckoning = Reckoning(brood)
  live own_pond = @reckoning.kept()[0].fish.pond
  live ponds = [@own_pond] + Neighbor.all.map(neighbor => Pond.neighbor(neighbor))
  var visiting: Pond? = none
  live pond = @visiting else @own_pond
  live residents = fish_in(brood, @pond).map(fish => {
    Resident { id: fish.id, name: fish.name, look: fish.look(summers_end) }
  })

  var noticed: Int? = none
  var in_bowl: Int? = none

  fn go_and_see(entry: Entry) {
    @visiting = entry.fish.pond
    @in_bowl = entry.id
  }

  <main class="screen">
    <PondCanvas
      key={@pond}
      setting={setting_of(@pond)}
      residents={@residents}
      noticed={edit @noticed}
      on.pick={@in_bowl = value}
    />
    <section class="lane">
      <tabs.Tabs
        id="ponds"
        aria-label="Ponds"
        items={@ponds}
        selected={@pond}
        on.select={@visiting = value}
      >
        view label(pond) { "{sign_for(pond)} ({fish_in(brood, pond).size})" }
      </tabs.Tabs>
      <tabs.Panel id="ponds">
        <p class="greeting">
          if @residents.is_empty() { "None of this brood came here." } else { {greeting(@pond)} }
        </p>
        <ul class="grown">
          for entry in @reckoning.ranking.filter(it => it.fish.pond == @pond) {
            <li
              class.noticed={@noticed == entry.id}
              on.pointerenter={@noticed = entry.id}
              on.pointerleave={@noticed = none}
              on.focusin={@noticed = entry.id}
              on.focusout={if @noticed == entry.id { @noticed = none }}
            >
              <ThenAndNow entry={entry} on.pick={@in_bowl = entry.id}/>
            </li>
          }
        </ul>
      </tabs.Panel>
    </section>
    <aside aria-label="How it turned out">
      <Verdict
        tally={Tally(year, brood)}
        best_kept={@reckoning.best_kept()}
        best_score={@reckoning.best_score()}
      />
      <WishOutcomes brood={brood} year={year}/>
      if @reckoning.got_away() is some(entry) {
        <GotAway entry={entry} on.visit={go_and_see(entry)}/>
      }
      children()
    </aside>
    if @reckoning.ranking.find_where(entry => entry.id == @in_bowl) is some(place) {
      <Hindsight entry={@reckoning.ranking[place]} rank={place + 1} on.close={@in_bowl = none}/>
    }
  </main>
}

table headline(best_kept: Int) -> Str {
  0     => "A generous neighbor"
  1..=2 => "A hopeful eye"
  3..=4 => "A good eye"
  5     => "A breeder's eye"
  else  => "You saw through the bronze"
}

view Verdict(tally: Tally, best_kept: Int, best_score: Int) {
  <section class="verdict">
    <h2>{headline(best_kept)}</h2>
    <p class="score"><strong>"{tally.points}"</strong> " points for your six"</p>
    <p class="total">
      "+ {tally.wish_points} for {tally.wishes.with_noun("wish", "wishes")}, a total of "
      <strong>"{tally.total}"</strong>
    </p>
    <p class="muted">"You kept {best_kept} of the brood's best six, who scored {best_score}."</p>
  </section>
}

view GotAway(entry: Entry, on.visit) {
  <section class="got-away">
    <h2>"The one that got away"</h2>
    <ThenAndNow entry={entry} on.pick={on.visit()}/>
    <p class="muted">"{sign_for(entry.fish.pond)} has it now."</p>
  </section>
}

// How the keeper's choices turned out, once every fish is grown.
import ./calendar { summers_end }
import ./fish { Fish }
import ./growth { room_for_adults }
import ./judging { Card, judge }

pub data Entry { key id: Int, fish: Fish, card: Card }

// The best fish comes first. In a tie, one that was kept is ahead of one that was let go.
pub type Reckoning { pub readonly ranking: List<Entry> }

pub fn Reckoning.new(brood: [Fish]) -> Reckoning {
  claim never panics

  // The tour of the ponds lists these entries, so each fish has to have exactly one.
  claim is_permutation(result.ranking.map(entry => entry.fish), brood)
  claim every entry in result.ranking {
    entry.id == entry.fish.id
      and if judge(entry.fish.look(summers_end)) returns card { entry.card == card }
  }

  claim every place in 1..result.ranking.size {
    result.ranking[place - 1].card.total() >= result.ranking[place].card.total()
  }

  entries = brood.map(fish => Entry { id: fish.id, fish, card: judge(fish.look(summers_end)) })
  Reckoning {
    ranking: entries.sorted_by(entry => (-entry.card.total(), not entry.fish.was_kept())),
  }
}

pub fn Reckoning.kept(self) -> List<Entry> { @ranking.filter(entry => entry.fish.was_kept()) }

pub fn Reckoning.score(self) -> Int { @kept().sum(entry => entry.card.total()) }

pub fn Reckoning.best_score(self) -> Int {
  @ranking[..room_for_adults].sum(entry => entry.card.total())
}

pub fn Reckoning.best_kept(self) -> Int {
  @ranking[..room_for_adults].count(entry => entry.fish.was_kept())
}

// The best fish that was let go, if it beats one that was kept.
pub fn Reckoning.got_away(self) -> Entry? {
  @ranking[..room_for_adults].first_where(entry => not entry.fish.was_kept())
}

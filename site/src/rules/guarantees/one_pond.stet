// A proof that a pond's list has just the fish that name it.
part of fish

pub proof fn each_fish_is_in_exactly_one_pond(brood: [Fish], fish: Fish, pond: Pond) {
  claim fish_in(brood, pond).has(fish) == (brood.has(fish) and pond == fish.pond)
}

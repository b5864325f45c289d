// Proofs that a fish's hidden colors make no difference to anything else. Each compares two
// summers.
part of summer

// The two broods are the same in all but their patterns.
spec fn are_repaintings(one: [Fish], other: [Fish]) -> Bool {
  one.size == other.size and every id, fish in one {
    other[id] == Fish { ..fish, genes: fish.genes.repainted(other[id].genes.pattern) }
  }
}

// Give a brood other luck in its colors, and parents with other patterns, and each fry still has
// the same name, length, tail, vigor, pace and bronze.
pub proof fn fry_tell_nothing_hidden(
  mother: Genes,
  father: Genes,
  seeds: Seeds,
  patterns: (Pattern, Pattern),
  colors: u64,
) {
  claim if Summer.hatch(mother, father, seeds) returns one {
    if Summer.hatch(mother.repainted(patterns.0), father.repainted(patterns.1), Seeds {
      ..seeds,
      colors,
    }) returns other {
      are_repaintings(one.brood, other.brood)
    }
  }
}

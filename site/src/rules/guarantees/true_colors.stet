// Proofs that whatever color shows is the adult's.
part of genes

// A patch that has been uncovered has the same color in every later week, and in the adult.
pub proof fn uncovered_patches_are_final(genes: Genes, patch: Patch, week: Week, later: Week) {
  spec shade = genes.skin(week)[patch]
  claim if shade != :bronze and week <= later { genes.skin(later)[patch] == shade }
  claim if shade != :bronze { genes.skin(summers_end)[patch] == shade }
}

pub proof fn adults_show_their_whole_pattern(genes: Genes, patch: Patch) {
  claim genes.skin(summers_end)[patch] == genes.pattern.color(patch)
  claim genes.skin(summers_end)[patch] != :bronze
}

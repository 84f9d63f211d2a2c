// Reordering each half of a list only reorders the whole.

part of node_tree

proof fn join_permutations(a: [Site], old_a: [Site], b: [Site], old_b: [Site]) {
  require is_permutation(a, old_a), is_permutation(b, old_b)

  claim is_permutation(a + b, old_a + old_b)
}

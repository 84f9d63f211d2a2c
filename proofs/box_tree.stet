// Reordering each half of a list only reorders the whole.

part of box_tree

proof fn join_permutations<T: Exact>(a: [T], old_a: [T], b: [T], old_b: [T]) {
  require is_permutation(a, old_a), is_permutation(b, old_b)

  claim is_permutation(a + b, old_a + old_b)
}

// How the two halves of a tree make a whole one.

part of box_tree

proof fn join_permutations<T: Exact>(a: [T], old_a: [T], b: [T], old_b: [T]) {
  require is_permutation(a, old_a), is_permutation(b, old_b)

  claim is_permutation(a + b, old_a + old_b)
}

proof fn join_trees<Item: Bounded + Plain>(
  bounds: Bounds,
  first_cells: [Bounds],
  first: [Entry<Item>],
  second_cells: [Bounds],
  second: [Entry<Item>],
) {
  require first.size == (first.size + second.size) / 2
  require is_tree(first_cells, first.map(entry => entry.item))
  require is_tree(second_cells, second.map(entry => entry.item))
  require every entry in first + second { bounds.holds(entry.item.bounds()) }

  claim is_tree([bounds] + first_cells + second_cells, (first + second).map(entry => entry.item))

  cells = [bounds] + first_cells + second_cells
  items = (first + second).map(entry => entry.item)
  prove first_cells.size == 2 * first.size - 1 and second_cells.size == 2 * second.size - 1
  prove identical(cells[1..2 * first.size], first_cells)
  prove identical(cells[2 * first.size..], second_cells)
  prove identical(items[..first.size], first.map(entry => entry.item))
  prove identical(items[first.size..], second.map(entry => entry.item))
}

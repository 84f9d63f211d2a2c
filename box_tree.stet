// A tree of nested boxes (a bounding volume hierarchy), which is built once and then searched.

part proofs/box_tree

import sorted
import vectors
import ./geometry { Bounds }

pub trait Bounded { bounds(self) -> Bounds }

pub type BoxTree<Item: Bounded + Plain> {
  // Each cell's box holds a run of `items`. A cell is followed by the cells for the first half of
  // its run, and then by those for the second half. A run of n items takes 2n - 1 cells.
  cells: List<Bounds>,
  pub readonly items: List<Item>,
} where items.is_empty() or cells.size == 2 * items.size - 1
  claim @items.is_empty() or is_tree(@cells, @items)

// Each cell holds the boxes of all the items in its run, and one item's cell is just its box.
spec fn is_tree<Item: Bounded + Plain>(cells: [Bounds], items: [Item]) -> Bool {
  decreases items.size

  if cells.size != 2 * items.size - 1 { return false }
  if not every item in items { cells[0].holds(item.bounds()) } { return false }
  if items.size == 1 { return identical(cells[0], items[0].bounds()) }
  half = items.size / 2
  is_tree(cells[1..2 * half], items[..half]) and is_tree(cells[2 * half..], items[half..])
}

// A cell, the cells inside it, and the run of items that they hold.
pub type Subtree<Item: Bounded + Plain> { cells: [Bounds], pub readonly items: [Item] }
  where cells.size == 2 * items.size - 1
  claim is_tree(@cells, @items)

pub inline fn Subtree.bounds(self) -> Bounds {
  claim every item in @items { result.holds(item.bounds()) }
  claim if @items.size == 1 { identical(result, @items[0].bounds()) }

  @cells[0]
}

pub inline fn Subtree.halves(self) -> (Subtree<Item>, Subtree<Item>) {
  require @items.size > 1

  claim identical(result.0.items + result.1.items, @items)

  half = @items.size / 2
  (
    Subtree { cells: @cells[1..2 * half], items: @items[..half] },
    Subtree { cells: @cells[2 * half..], items: @items[half..] },
  )
}

type Entry<Item: Bounded + Plain> { item: Item, bounds: Bounds }
  claim @bounds.is_proper() and identical(@bounds, @item.bounds())

fn Entry.center(self, axis: vectors.Axis) -> F64 { @bounds.center().component(axis) }

pub fn BoxTree.new(items: [Item]) -> BoxTree<Item> {
  proved require every item in items { item.bounds().is_proper() }
  claim is_permutation(result.items, items)

  var entries = items.map(item => Entry { item, bounds: item.bounds() })
  var cells = List<Bounds>()
  if not entries.is_empty() { add_cells(edit entries, edit cells) }
  BoxTree { cells, items: entries.map(entry => entry.item) }
}

// Splits the entries at their median, along the axis on which their centers are most spread out.
// The boxes' own extent would mislead where one is far larger than the rest.
fn add_cells<Item: Bounded + Plain>(edit entries: [Entry<Item>], edit cells: List<Bounds>) {
  require not entries.is_empty()
  decreases entries.size

  claim cells.size == old cells.size + 2 * entries.size - 1
  claim is_permutation(entries, old entries)
  claim identical(cells[..old cells.size], old cells)
  claim is_tree(cells[old cells.size..], entries.map(entry => entry.item))

  (bounds, centers) = measure(entries)
  cells.push(bounds)
  if entries.size == 1 { return }
  half = entries.size / 2
  axis = (centers.high - centers.low).dominant_axis()
  _ = split_at_median(edit entries, entry => entry.center(axis))
  spec split = entries
  add_cells(edit entries[..half], edit cells)
  spec first = entries[..half]
  add_cells(edit entries[half..], edit cells)
  spec second = entries[half..]
  proof {
    prove identical(entries, first + second)
    join_permutations(first, split[..half], second, split[half..])
    prove every entry in entries { bounds.holds(entry.item.bounds()) }
  }
}

// Puts first the half of the items whose keys are lowest, and returns the median. `select_nth`
// could do that itself, but the prover can't show that it keeps every item.
pub inline fn split_at_median<T: Plain>(edit items: [T], key: fn(T) -> F64) -> F64 {
  require not items.is_empty()

  claim is_permutation(items, old items)

  half = items.size / 2
  var keys = items.map(key)
  sorted.select_nth(edit keys, half, (a, b) => a < b)
  median = keys[half]
  below = move_to_front(edit items, 0, item => key(item) < median)
  if below < half {
    _ = move_to_front(edit items, below, item => key(item) == median)
  }

  median
}

// Gathers at `start` the items from there on that pass the test, and returns where they end.
pub inline fn move_to_front<T: Plain>(edit items: [T], start: Size, passes: fn(T) -> Bool) -> Size {
  claim is_permutation(items, old items)

  var end = start
  for at in start..items.size {
    if passes(items[at]) {
      items.swap(at, end)
      end += 1
    }
  }

  end
}

// Returns the box around the entries, and the box around their centers.
fn measure<Item: Bounded + Plain>(entries: [Entry<Item>]) -> (Bounds, Bounds) {
  require not entries.is_empty()

  claim every entry in entries { result.0.holds(entry.item.bounds()) }
  claim if entries.size == 1 { identical(result.0, entries[0].item.bounds()) }

  var bounds = entries[0].bounds, centers = Bounds.at(bounds.center())
  for done, entry in entries {
    invariant bounds.is_proper() and every at in 0..done { bounds.holds(entries[at].bounds) }

    bounds = bounds.join(entry.bounds)
    centers = centers.join(Bounds.at(entry.bounds.center()))
  }

  (bounds, centers)
}

// Returns none if the tree is empty.
pub inline fn BoxTree.whole(self) -> Subtree<Item>? {
  if @items.is_empty() { none } else { Subtree { cells: @cells, items: @items } }
}

// A tree of nested boxes (a bounding volume hierarchy), which is built once and then searched.

import sorted
import ./geometry { Bounds, Segment }

pub trait Bounded { bounds(self) -> Bounds }

pub type BoxTree<Item: Bounded + Plain> {
  // Each cell's box holds a run of `items`. A cell is followed by the cells for the first half of
  // its run, and then by those for the second half. A run of n items takes 2n - 1 cells.
  cells: List<Bounds>,
  pub readonly items: List<Item>,
} where items.is_empty() or cells.size == 2 * items.size - 1

// A cell, the cells inside it, and the run of items that they hold.
pub type Subtree<Item: Bounded + Plain> { cells: [Bounds], pub readonly items: [Item] }
  where cells.size == 2 * items.size - 1

pub inline fn Subtree.bounds(self) -> Bounds { @cells[0] }

pub inline fn Subtree.halves(self) -> (Subtree<Item>, Subtree<Item>) {
  require @items.size > 1

  half = @items.size / 2
  (
    Subtree { cells: @cells[1..2 * half], items: @items[..half] },
    Subtree { cells: @cells[2 * half..], items: @items[half..] },
  )
}

type Entry<Item: Bounded + Plain> { item: Item, bounds: Bounds }

pub fn BoxTree.new(items: [Item]) -> BoxTree<Item> {
  var entries = items.map(item => Entry { item, bounds: item.bounds() })
  var cells = List<Bounds>()
  if not entries.is_empty() { add_cells(edit entries, edit cells) }
  BoxTree { cells, items: entries.map(entry => entry.item) }
}

// Splits the entries at their median, along the axis on which their centers are most spread out.
// The boxes' own extent would mislead where one is far larger than the rest.
fn add_cells<Item: Bounded + Plain>(edit entries: [Entry<Item>], edit cells: List<Bounds>) {
  require not entries.is_empty()
  decreases entries.size

  claim cells.size == old cells.size + 2 * entries.size - 1

  var bounds = entries[0].bounds, centers = Bounds.at(bounds.center())
  for entry in entries {
    bounds = bounds.join(entry.bounds)
    centers = centers.join(Bounds.at(entry.bounds.center()))
  }

  cells.push(bounds)
  if entries.size == 1 { return }
  axis = (centers.high - centers.low).dominant_axis()
  half = entries.size / 2
  sorted.select_nth(
    edit entries,
    half,
    (a, b) => a.bounds.center().component(axis) < b.bounds.center().component(axis),
  )
  add_cells(edit entries[..half], edit cells)
  add_cells(edit entries[half..], edit cells)
}

// Returns none if the tree is empty.
pub inline fn BoxTree.whole(self) -> Subtree<Item>? {
  if @items.is_empty() { none } else { Subtree { cells: @cells, items: @items } }
}

// Returns an item that passes the test, of those whose boxes the segment may touch.
pub fn BoxTree.find_along(self, segment: Segment, matches: fn(Item) -> Bool) -> Item? {
  (try @whole()).find_along(segment, matches)
}

fn Subtree.find_along(self, segment: Segment, matches: fn(Item) -> Bool) -> Item? {
  decreases @items.size

  if not @bounds().may_touch(segment) { return none }
  if @items.size == 1 {
    return if matches(@items[0]) { @items[0] } else { none }
  }

  (first, second) = @halves()
  first.find_along(segment, matches) else second.find_along(segment, matches)
}

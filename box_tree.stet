// A tree of nested boxes (a bounding volume hierarchy), which is built once and then searched. An
// item is known by its position in the list that the tree was built from.

import sorted
import ./geometry { Bounds, Point, Segment }

pub type BoxTree {
  // Each cell's box holds a run of `items`. A cell is followed by the cells for the first half of
  // its run, and then by those for the second half. A run of n items takes 2n - 1 cells.
  cells: List<Bounds>,
  items: List<Size>,
}

// A cell, and the run of items that it holds.
type Span { cell: Size, start: Size, size: Size }

fn Span.halves(self) -> (Span, Span) {
  half = @size / 2
  (
    Span { cell: @cell + 1, start: @start, size: half },
    Span { cell: @cell + 2 * half, start: @start + half, size: @size - half },
  )
}

type Entry { item: Size, bounds: Bounds }

pub fn BoxTree.new(boxes: [Bounds]) -> BoxTree {
  var entries = List.filled_by(boxes.size, item => Entry { item, bounds: boxes[item] })
  var cells = List<Bounds>()
  if not entries.is_empty() { add_cells(edit entries, edit cells) }
  BoxTree { cells, items: entries.map(entry => entry.item) }
}

// Splits the entries at their median, along the axis on which their centers are most spread out.
// The boxes' own extent would mislead where one is far larger than the rest.
fn add_cells(edit entries: [Entry], edit cells: List<Bounds>) {
  decreases entries.size

  var bounds = entries[0].bounds, centers = Bounds.at(bounds.center())
  for entry in entries {
    bounds = bounds.join(entry.bounds)
    centers = centers.join(Bounds.at(entry.bounds.center()))
  }

  cells.push(bounds)
  if entries.size == 1 { return }
  axis = (centers.high - centers.low).dominant_axis()
  half = entries.size / 2
  sorted.select_nth(
    edit entries,
    half,
    (a, b) => a.bounds.center().component(axis) < b.bounds.center().component(axis),
  )
  add_cells(edit entries[..half], edit cells)
  add_cells(edit entries[half..], edit cells)
}

fn BoxTree.whole(self) -> Span { Span { cell: 0, start: 0, size: @items.size } }

// Returns an item that passes the test, of those whose boxes the segment may touch.
pub fn BoxTree.find_along(self, segment: Segment, matches: fn(Size) -> Bool) -> Size? {
  if @items.is_empty() { none } else { @find_along_in(@whole(), segment, matches) }
}

fn BoxTree.find_along_in(self, span: Span, segment: Segment, matches: fn(Size) -> Bool) -> Size? {
  decreases span.size

  if not @cells[span.cell].may_touch(segment) { return none }
  if span.size <= 1 {
    item = @items[span.start]
    return if matches(item) { item } else { none }
  }

  (first, second) = span.halves()
  @find_along_in(first, segment, matches) else @find_along_in(second, segment, matches)
}

// The best item so far in a search for the nearest.
type Best { item: Size?, distance_squared: F64 }

// Returns the nearest item that passes the test, and the first of several that tie. It ignores
// those whose squared distance is over `limit`.
pub fn BoxTree.find_nearest(self, target: Point, limit: F64, matches: fn(Size) -> Bool) -> Size? {
  var best = Best { item: none, distance_squared: limit }
  if not @items.is_empty() {
    @improve(edit best, @whole(), @cells[0].distance_squared(target), target, matches)
  }

  best.item
}

// `away` is the squared distance to the span's box.
fn BoxTree.improve(
  self,
  edit best: Best,
  span: Span,
  away: F64,
  target: Point,
  matches: fn(Size) -> Bool,
) {
  decreases span.size

  if away > best.distance_squared { return }
  if span.size <= 1 {
    item = @items[span.start]
    if away == best.distance_squared and best.item is some(other) and other < item { return }
    if matches(item) { best = Best { item, distance_squared: away } }
    return
  }

  // The nearer half goes first, since what it finds often rules out the other.
  (first, second) = span.halves()
  to_first = @cells[first.cell].distance_squared(target)
  to_second = @cells[second.cell].distance_squared(target)
  if to_first <= to_second {
    @improve(edit best, first, to_first, target, matches)
    @improve(edit best, second, to_second, target, matches)
  } else {
    @improve(edit best, second, to_second, target, matches)
    @improve(edit best, first, to_first, target, matches)
  }
}

// A tree of nested boxes around nodes, which is built once and then searched by nearest.stet.

import ./geometry { Bounds, Point }
import ./splitting { split_at_median }

// Where a node is.
pub data Site { node: Size, position: Point }

pub type NodeTree {
  // Each cell's box holds a run of `sites`. A cell is followed by the cells for the first half of
  // its run, and then by those for the second half. A run of n sites takes 2n - 1 cells.
  cells: List<Bounds>,
  pub readonly sites: List<Site>,
} where sites.is_empty() or cells.size == 2 * sites.size - 1
  claim @sites.is_empty() or is_tree(@cells, @sites)

// Each cell holds all the sites in its run, and one site's cell is just its position.
spec fn is_tree(cells: [Bounds], sites: [Site]) -> Bool {
  decreases sites.size

  if cells.size != 2 * sites.size - 1 { return false }
  if not every site in sites { cells[0].holds(Bounds.at(site.position)) } { return false }
  if sites.size == 1 { return identical(cells[0], Bounds.at(sites[0].position)) }
  half = sites.size / 2
  is_tree(cells[1..2 * half], sites[..half]) and is_tree(cells[2 * half..], sites[half..])
}

pub fn NodeTree.new(take sites: List<Site>) -> NodeTree {
  proved require every site in sites { site.position.is_finite() }
  claim is_permutation(result.sites, old sites)

  var cells = List<Bounds>()
  if not sites.is_empty() { add_cells(edit sites, edit cells) }
  NodeTree { cells, sites }
}

// Splits the sites at their median, along the axis on which they're most spread out.
fn add_cells(edit sites: [Site], edit cells: List<Bounds>) {
  require not sites.is_empty()
  proved require every site in sites { site.position.is_finite() }
  decreases sites.size

  claim cells.size == old cells.size + 2 * sites.size - 1
  claim is_permutation(sites, old sites)
  claim identical(cells[..old cells.size], old cells)
  claim is_tree(cells[old cells.size..], sites)

  bounds = box_around(sites)
  cells.push(bounds)
  if sites.size == 1 { return }
  half = sites.size / 2
  axis = (bounds.high - bounds.low).dominant_axis()
  _ = split_at_median(edit sites, site => site.position.component(axis))
  add_cells(edit sites[..half], edit cells)
  add_cells(edit sites[half..], edit cells)
}

fn box_around(sites: [Site]) -> Bounds {
  require not sites.is_empty()
  proved require every site in sites { site.position.is_finite() }

  claim every site in sites { result.holds(Bounds.at(site.position)) }
  claim if sites.size == 1 { identical(result, Bounds.at(sites[0].position)) }

  var bounds = Bounds.at(sites[0].position)
  for done, site in sites {
    invariant bounds.is_proper()
      and every at in 0..done { bounds.holds(Bounds.at(sites[at].position)) }

    bounds = bounds.join(Bounds.at(site.position))
  }

  bounds
}

// Returns none if the tree is empty.
pub inline fn NodeTree.whole(self) -> Subtree? {
  if @sites.is_empty() { none } else { Subtree { cells: @cells, sites: @sites } }
}

// A cell, the cells inside it, and the run of sites that they hold.
pub type Subtree { cells: [Bounds], pub readonly sites: [Site] }
  where cells.size == 2 * sites.size - 1
  claim is_tree(@cells, @sites)

pub inline fn Subtree.bounds(self) -> Bounds {
  claim every site in @sites { result.holds(Bounds.at(site.position)) }
  claim if @sites.size == 1 { identical(result, Bounds.at(@sites[0].position)) }

  @cells[0]
}

pub inline fn Subtree.halves(self) -> (Subtree, Subtree) {
  require @sites.size > 1

  claim identical(result.0.sites + result.1.sites, @sites)

  half = @sites.size / 2
  (
    Subtree { cells: @cells[1..2 * half], sites: @sites[..half] },
    Subtree { cells: @cells[2 * half..], sites: @sites[half..] },
  )
}

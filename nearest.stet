// Searches a tree of nodes for the nearest one that a point can see.

import ./box_tree { Bounded, BoxTree, Subtree }
import ./geometry { Bounds, Point, distance_squared }
import ./obstacles { Obstacle }
import ./scene { Scene }

// Where a node is.
pub data Site { node: Size, position: Point }

pub Site is Bounded {
  fn bounds(self) -> Bounds { Bounds.at(@position) }
}

pub data Sighting { node: Size, distance_squared: F64 }

spec fn is_sighting(sites: [Site], node: Size, away: F64, target: Point) -> Bool {
  any site in sites {
    site.node == node and identical(away, distance_squared(site.position, target))
  }
}

// Returns the nearest node that the target can see, and the oldest of several that tie. It ignores
// those whose squared distance is over `limit`.
pub fn find_nearest(sites: BoxTree<Site>, target: Point, limit: F64, scene: Scene) -> Sighting? {
  claim if result is some(found) {
    is_sighting(sites.items, found.node, found.distance_squared, target)
  }

  whole = try sites.whole()
  var search = Search { limit }
  search.improve(whole, whole.bounds().distance_squared(target), target, scene)
  Sighting { node: try search.node, distance_squared: search.limit }
}

// Once a node has been found, `limit` is the squared distance to it.
type Search { limit: F64, node: Size? = none, last_blocker: Obstacle? = none }

// `away` is the squared distance to the subtree's box.
fn Search.improve(edit self, sites: Subtree<Site>, away: F64, target: Point, scene: Scene) {
  proved require scene.is_hint(@last_blocker)
  proved require identical(away, sites.bounds().distance_squared(target))
  decreases sites.items.size

  claim scene.is_hint(@last_blocker)
  claim (@node == old @node and identical(@limit, old @limit))
    or (@node is some(node) and is_sighting(sites.items, node, @limit, target))

  if away > @limit { return }
  if sites.items.size == 1 {
    site = sites.items[0]
    if away == @limit and @node is some(other) and other < site.node { return }
    if scene.is_clear_with_hint(site.position, target, edit @last_blocker) {
      @node = site.node
      @limit = away
    }

    return
  }

  // The nearer half goes first, since what it finds often rules out the other.
  (first, second) = sites.halves()
  to_first = first.bounds().distance_squared(target)
  to_second = second.bounds().distance_squared(target)
  if to_first <= to_second {
    @improve(first, to_first, target, scene)
    @improve(second, to_second, target, scene)
  } else {
    @improve(second, to_second, target, scene)
    @improve(first, to_first, target, scene)
  }
}

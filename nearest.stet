// Searches a tree of nodes for the nearest one that a point can see.

import ./beams { Beam }
import ./geometry { Point, Segment, box_is_no_further, distance_squared }
import ./node_tree { NodeTree, Site, Subtree }
import ./obstacles { Obstacle, surely_touches_each }
import ./scene { Scene, misses_all }

// So few nodes are quicker to test one by one than to try as a box.
const few = 4

pub spec fn is_seen(site: Site, target: Point, limit: F64, scene: Scene) -> Bool {
  distance_squared(site.position, target) <= limit
    and misses_all(scene.obstacles, site.position, target)
}

pub data Sighting { node: Size, distance_squared: F64 }

// Whether the node is one of the sites, is this far from the target, and isn't hidden from it.
spec fn Sighting.is_among(self, sites: [Site], target: Point, scene: Scene) -> Bool {
  any site in sites {
    site.node == @node
      and identical(@distance_squared, distance_squared(site.position, target))
      and misses_all(scene.obstacles, site.position, target)
  }
}

// Returns the nearest node that the target can see, and the oldest of several that tie. It ignores
// those whose squared distance is over `limit`.
pub fn find_nearest(tree: NodeTree, target: Point, limit: F64, scene: Scene) -> Sighting? {
  proved require target.is_finite()
  claim if result is some(found) {
    found.is_among(tree.sites, target, scene) and found.distance_squared <= limit
  }

  claim every site in tree.sites {
    if is_seen(site, target, limit, scene) {
      result is some(found) and found.distance_squared <= distance_squared(site.position, target)
    }
  }

  whole = try tree.whole()
  var search = Search { limit }
  away = whole.bounds().distance_squared(target)

  // Whatever hides one node may hide them all, which saves going down the tree to find that out.
  first = whole.sites[0].position
  if away <= limit and whole.sites.size > few and distance_squared(first, target) <= limit {
    _ = scene.is_clear_with_hint(first, target, edit search.last_blocker)
  }

  search.improve(whole, away, target, scene)
  Sighting { node: try search.node, distance_squared: search.limit }
}

// Once a node has been found, `limit` is the squared distance to it.
type Search { limit: F64, node: Size? = none, last_blocker: Obstacle? = none }

// `away` is the squared distance to the subtree's box.
fn Search.improve(edit self, tree: Subtree, away: F64, target: Point, scene: Scene) {
  proved require target.is_finite(), scene.is_hint(@last_blocker)
  proved require identical(away, tree.bounds().distance_squared(target))
  decreases tree.sites.size

  claim scene.is_hint(@last_blocker)
  claim (@node == old @node and identical(@limit, old @limit))
    or (@node is some(node)
      and @limit <= old @limit
      and Sighting { node, distance_squared: @limit }.is_among(tree.sites, target, scene))

  claim every site in tree.sites {
    if is_seen(site, target, old @limit, scene) {
      @node is not none and @limit <= distance_squared(site.position, target)
    }
  }

  prove every site in tree.sites { away <= distance_squared(site.position, target) } by {
    box_is_no_further(tree.bounds(), site.position, target)
  }

  if not away <= @limit { return }
  if tree.sites.size == 1 {
    site = tree.sites[0]
    if away == @limit and @node is some(other) and other < site.node { return }
    if scene.is_clear_with_hint(site.position, target, edit @last_blocker) {
      @node = site.node
      @limit = away
    }

    return
  }

  if tree.sites.size > few
      and @last_blocker is some(blocker)
      and blocker.surely_touches(Beam(tree.bounds(), target)) {
    prove every site in tree.sites {
      blocker.touches(Segment { from: site.position, to: target })
    } by {
      surely_touches_each(blocker, tree.bounds(), Segment { from: site.position, to: target })
    }

    return
  }

  // The nearer half goes first, since what it finds often rules out the other.
  (first, second) = tree.halves()
  to_first = first.bounds().distance_squared(target)
  to_second = second.bounds().distance_squared(target)
  if to_first <= to_second {
    @improve(first, to_first, target, scene)
    @improve(second, to_second, target, scene)
  } else {
    @improve(second, to_second, target, scene)
    @improve(first, to_first, target, scene)
  }
}

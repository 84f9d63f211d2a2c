// All of a growth's obstacles, indexed so that a segment is only tested against those near it.

import ./geometry { Point, Segment }
import ./obstacle_tree { ObstacleTree }
import ./obstacles { Obstacle }

pub type Scene { tree: ObstacleTree?, pub readonly obstacles: ProofOnly<List<Obstacle>> }
  claim if @tree is some(tree) {
    is_permutation(tree.obstacles, @obstacles)
  } else {
    @obstacles.is_empty()
  }

// Whether the straight way between two points passes the test of each obstacle.
pub spec fn misses_all(obstacles: [Obstacle], from: Point, to: Point) -> Bool {
  every obstacle in obstacles { not obstacle.touches(Segment { from, to }) }
}

pub fn Scene.new(obstacles: [Obstacle]) -> Scene {
  proved require every obstacle in obstacles { obstacle.is_valid() }
  claim identical(result.obstacles, obstacles)

  tree = if obstacles.is_empty() { none } else { ObstacleTree(obstacles) }
  Scene { tree, obstacles: proof_only(obstacles) }
}

pub fn Scene.add(edit self, obstacles: [Obstacle]) {
  proved require every obstacle in obstacles { obstacle.is_valid() }
  claim identical(@obstacles, old @obstacles + obstacles)

  if edit @tree is some(tree) {
    tree.add(obstacles)
    @obstacles = proof_only(@obstacles + obstacles)
  } else {
    self = Scene(obstacles)
  }
}

// Whether the straight way between two points misses every obstacle.
pub fn Scene.is_clear(self, from: Point, to: Point) -> Bool {
  claim result == misses_all(@obstacles, from, to)

  @find_blocker(from, to) is none
}

// A hint is none, or one of the scene's own obstacles.
pub spec fn Scene.is_hint(self, hint: Obstacle?) -> Bool {
  if hint is some(blocker) {
    any obstacle in @obstacles { identical(obstacle, blocker) }
  }
}

// Like `is_clear`, but first tries the obstacle that was in the way last time, and updates that.
// One obstacle usually hides many nodes in a row from the same point.
pub fn Scene.is_clear_with_hint(
  self,
  from: Point,
  to: Point,
  edit last_blocker: Obstacle?,
) -> Bool {
  proved require @is_hint(last_blocker)
  claim @is_hint(last_blocker)
  claim result == misses_all(@obstacles, from, to)

  if last_blocker is some(obstacle) and obstacle.touches(Segment { from, to }) { return false }
  last_blocker = @find_blocker(from, to)
  last_blocker is none
}

fn Scene.find_blocker(self, from: Point, to: Point) -> Obstacle? {
  claim @is_hint(result)
  claim (result is none) == misses_all(@obstacles, from, to)

  (try @tree).find_blocker(Segment { from, to })
}

// Whether a point is inside an obstacle or on its surface.
pub fn Scene.covers(self, position: Point) -> Bool { not @is_clear(position, position) }

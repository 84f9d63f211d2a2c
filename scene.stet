// All of a growth's obstacles, indexed so that a segment is only tested against those near it.

import ./box_tree { BoxTree }
import ./geometry { Point, Segment }
import ./obstacles { Obstacle }

pub type Scene { tree: BoxTree<Obstacle> }

pub fn Scene.new(obstacles: [Obstacle]) -> Scene { Scene { tree: BoxTree(obstacles) } }

// Whether the straight way between two points misses every obstacle.
pub fn Scene.is_clear(self, from: Point, to: Point) -> Bool { @find_blocker(from, to) is none }

// Like `is_clear`, but first tries the obstacle that was in the way last time, and updates that.
// One obstacle usually hides many nodes in a row from the same point.
pub fn Scene.is_clear_with_hint(
  self,
  from: Point,
  to: Point,
  edit last_blocker: Obstacle?,
) -> Bool {
  if last_blocker is some(obstacle) and obstacle.stops(Segment { from, to }) { return false }
  last_blocker = @find_blocker(from, to)
  last_blocker is none
}

fn Scene.find_blocker(self, from: Point, to: Point) -> Obstacle? {
  segment = Segment { from, to }
  @tree.find_along(segment, obstacle => obstacle.blocks(segment))
}

// Whether a point is inside an obstacle or on its surface.
pub fn Scene.covers(self, position: Point) -> Bool { not @is_clear(position, position) }

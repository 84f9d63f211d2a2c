// All of a growth's obstacles, indexed so that a segment is only tested against those near it.

import ./box_tree { BoxTree }
import ./geometry { Point, Segment }
import ./obstacles { Obstacle }

pub type Scene { obstacles: List<Obstacle>, tree: BoxTree }

pub fn Scene.new(obstacles: [Obstacle]) -> Scene {
  Scene { obstacles: copy obstacles, tree: BoxTree(obstacles.map(obstacle => obstacle.bounds())) }
}

// Whether the straight way between two points misses every obstacle.
pub fn Scene.is_clear(self, from: Point, to: Point) -> Bool {
  segment = Segment { from, to }
  @tree.find_along(segment, at => @obstacles[at].blocks(segment)) is none
}

// Whether a point is inside an obstacle or on its surface.
pub fn Scene.covers(self, position: Point) -> Bool { not @is_clear(position, position) }

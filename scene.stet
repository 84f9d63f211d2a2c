// All of a growth's obstacles.

import ./geometry { Point, Segment }
import ./obstacles { Obstacle }

pub type Scene { obstacles: List<Obstacle> }

pub fn Scene.new(obstacles: [Obstacle]) -> Scene { Scene { obstacles: copy obstacles } }

// Whether the straight way between two points misses every obstacle.
pub fn Scene.is_clear(self, from: Point, to: Point) -> Bool {
  not @obstacles.any(obstacle => obstacle.blocks(Segment { from, to }))
}

// Whether a point is inside an obstacle or on its surface.
pub fn Scene.covers(self, position: Point) -> Bool { not @is_clear(position, position) }

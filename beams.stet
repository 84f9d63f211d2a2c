// Many lines of sight to one point, taken together.

import ./geometry { Bounds, Point, Segment, is_in_range, larger, point, smaller }
import ./ranges { Range, Ranges }

// Every segment from somewhere in a box to one point.
pub data Beam { from: Bounds, to: Point }

pub inline fn Beam.along(segment: Segment) -> Beam {
  Beam { from: Bounds.at(segment.from), to: segment.to }
}

pub inline fn Beam.is_in_range(self) -> Bool { @from.is_in_range() and is_in_range(@to) }

// What's common to the spans of all the segments.
pub inline fn Beam.span(self) -> Bounds {
  Bounds {
    low: point(
      smaller(@from.high.x, @to.x),
      smaller(@from.high.y, @to.y),
      smaller(@from.high.z, @to.z),
    ),
    high: point(larger(@from.low.x, @to.x), larger(@from.low.y, @to.y), larger(@from.low.z, @to.z)),
  }
}

// The ways back from the point to the segments' starts.
pub inline fn Beam.ways(self) -> Ranges {
  (low, high) = (@from.low - @to, @from.high - @to)
  Ranges {
    x: Range { low: low.x, high: high.x },
    y: Range { low: low.y, high: high.y },
    z: Range { low: low.z, high: high.z },
  }
}

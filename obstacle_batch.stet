// A batch of new obstacles, which can be tested against many segments together.
//
// Large obstacles overlap, so a tree of them can't keep them apart, and each segment would be
// tested against hundreds. But neighboring segments are near the same few. So this halves the
// segments again and again, and drops the obstacles that come nowhere near each half.

import ./envelopes { Envelope, meets_outer_box }
import ./geometry { Bounds, Segment }
import ./obstacles { Obstacle, touches_within_span }
import ./scene { Scene, misses_all }
import ./splitting { split_at_median }

// With so few obstacles left, testing each is quicker than halving again.
const few = 8

// With this many obstacles left for each segment, the batch's tree is quicker.
const crowded = 4

pub type ObstacleBatch { pub readonly obstacles: [Obstacle], indexed: Scene }
  claim identical(@indexed.obstacles, @obstacles)
  claim every obstacle in @obstacles { obstacle.is_valid() }

pub fn ObstacleBatch.new(obstacles: [Obstacle]) -> ObstacleBatch {
  proved require every obstacle in obstacles { obstacle.is_valid() }
  claim identical(result.obstacles, obstacles)

  ObstacleBatch { obstacles, indexed: Scene(obstacles) }
}

// Returns whether any of the obstacles touches each segment.
pub fn ObstacleBatch.find_touched(self, segments: [Segment]) -> List<Bool> {
  proved require every segment in segments { segment.from.is_finite() and segment.to.is_finite() }
  claim result.size == segments.size
  claim every at, segment in segments {
    result[at] == not misses_all(@obstacles, segment.from, segment.to)
  }

  envelopes = @obstacles.map(obstacle => obstacle.envelope())

  // So an obstacle can be dropped if its envelope is far from the segments.
  prove every segment in segments {
    every obstacle in @obstacles {
      if obstacle.touches(segment) { obstacle.envelope().may_meet(segment.span()) }
    }
  } by {
    touches_within_span(obstacle, segment)
  }

  group: List<Size> = List.filled_by(segments.size, at => at)
  var touched = List.filled(segments.size, false)
  mark(edit touched, group, segments, envelopes, @indexed)
  touched
}

spec fn is_touched(segment: Segment, scene: Scene) -> Bool {
  not misses_all(scene.obstacles, segment.from, segment.to)
}

// Marks those of a group of segments that are touched, each of which comes near one of the
// envelopes.
fn mark(
  edit touched: [Bool],
  group: [Size],
  segments: [Segment],
  envelopes: [Envelope],
  indexed: Scene,
) {
  proved require touched.size == segments.size
  proved require every envelope in envelopes { envelope.holds(envelope) }
  proved require every at in group { at < segments.size and segments[at].span().is_proper() }
  proved require every at in group {
    if is_touched(segments[at], indexed) {
      any envelope in envelopes { envelope.may_meet(segments[at].span()) }
    }
  }

  decreases group.size

  claim every at, segment in segments {
    touched[at] == (old touched)[at] or (touched[at] and is_touched(segment, indexed))
  }

  claim every at in group {
    if is_touched(segments[at], indexed) { touched[at] }
  }

  if group.is_empty() { return }
  region = span_of(group, segments)
  near = envelopes.filter(envelope => envelope.may_meet(region))
  prove every at in group {
    every envelope in envelopes {
      if envelope.may_meet(segments[at].span()) { envelope.may_meet(region) }
    }
  } by {
    meets_outer_box(envelope, region, segments[at].span())
  }

  if near.size > few and near.size <= crowded * group.size {
    axis = (region.high - region.low).dominant_axis()
    var places = group.map(at => (at, segments[at].to.component(axis)))
    _ = split_at_median(edit places, place => place.1)
    sorted = places.map(place => place.0)
    half = group.size / 2
    mark(edit touched, sorted[..half], segments, near, indexed)
    mark(edit touched, sorted[half..], segments, near, indexed)
    return
  }

  for at in group {
    segment = segments[at]
    is_near = near.size > few or near.any(envelope => envelope.may_meet(segment.span()))
    if is_near and not indexed.is_clear(segment.from, segment.to) { touched[at] = true }
  }
}

fn span_of(group: [Size], segments: [Segment]) -> Bounds {
  require not group.is_empty()
  proved require every at in group { at < segments.size and segments[at].span().is_proper() }

  claim every at in group { result.holds(segments[at].span()) }

  var span = segments[group[0]].span()
  for done, at in group {
    invariant span.is_proper()
      and every before in 0..done { span.holds(segments[group[before]].span()) }

    span = span.join(segments[at].span())
  }

  span
}

// Tests many segments against a batch of obstacles together.
//
// Large obstacles overlap, so a tree of them can't keep them apart, and each segment would be
// tested against hundreds. But neighboring segments are near the same few. So this halves the
// segments again and again, and drops the obstacles that come nowhere near each half.

import ./box_tree { split_at_median }
import ./envelopes { Envelope, meets_outer_box }
import ./geometry { Bounds, Segment }
import ./obstacles { Obstacle, touches_within_span }
import ./scene { Scene, misses_all }

// With so few obstacles left, testing each is quicker than halving again.
const few = 8

// With this many obstacles left for each segment, the batch's tree is quicker.
const crowded = 4

// Returns whether any of the obstacles stops each segment.
pub fn find_stopped(segments: [Segment], obstacles: [Obstacle], indexed: Scene) -> List<Bool> {
  proved require identical(indexed.obstacles, obstacles)
  proved require every segment in segments { segment.from.is_finite() and segment.to.is_finite() }
  claim result.size == segments.size
  claim every at, segment in segments { result[at] == is_stopped(segment, indexed) }

  envelopes = obstacles.map(obstacle => obstacle.envelope())
  prove every segment in segments {
    every obstacle in obstacles {
      if obstacle.touches(segment) { obstacle.envelope().may_meet(segment.span()) }
    }
  } by {
    touches_within_span(obstacle, segment)
  }

  group: List<Size> = List.filled_by(segments.size, at => at)
  var stopped = List.filled(segments.size, false)
  mark(edit stopped, group, segments, envelopes, indexed)
  stopped
}

pub spec fn is_stopped(segment: Segment, scene: Scene) -> Bool {
  not misses_all(scene.obstacles, segment.from, segment.to)
}

// Marks those of a group of segments that are stopped, each of which comes near one of the
// envelopes.
fn mark(
  edit stopped: [Bool],
  group: [Size],
  segments: [Segment],
  envelopes: [Envelope],
  indexed: Scene,
) {
  proved require stopped.size == segments.size
  proved require every envelope in envelopes { envelope.holds(envelope) }
  proved require every at in group { at < segments.size and segments[at].span().is_proper() }
  proved require every at in group {
    if is_stopped(segments[at], indexed) {
      any envelope in envelopes { envelope.may_meet(segments[at].span()) }
    }
  }

  decreases group.size

  claim every at, segment in segments {
    stopped[at] == (old stopped)[at] or (stopped[at] and is_stopped(segment, indexed))
  }

  claim every at in group {
    if is_stopped(segments[at], indexed) { stopped[at] }
  }

  if group.is_empty() { return }
  region = span_of(group, segments)
  near = envelopes.filter(envelope => envelope.may_meet(region))
  prove every at in group {
    every envelope in envelopes {
      if envelope.may_meet(segments[at].span()) { envelope.may_meet(region) }
    }
  } by {
    meets_outer_box(envelope, region, segments[at].span())
  }

  if near.size > few and near.size <= crowded * group.size {
    axis = (region.high - region.low).dominant_axis()
    var places = group.map(at => (at, segments[at].to.component(axis)))
    _ = split_at_median(edit places, place => place.1)
    sorted = places.map(place => place.0)
    half = group.size / 2
    mark(edit stopped, sorted[..half], segments, near, indexed)
    mark(edit stopped, sorted[half..], segments, near, indexed)
    return
  }

  for at in group {
    segment = segments[at]
    is_near = near.size > few or near.any(envelope => envelope.may_meet(segment.span()))
    if is_near and not indexed.is_clear(segment.from, segment.to) { stopped[at] = true }
  }
}

fn span_of(group: [Size], segments: [Segment]) -> Bounds {
  require not group.is_empty()
  proved require every at in group { at < segments.size and segments[at].span().is_proper() }

  claim every at in group { result.holds(segments[at].span()) }

  var span = segments[group[0]].span()
  for done, at in group {
    invariant span.is_proper()
      and every before in 0..done { span.holds(segments[group[before]].span()) }

    span = span.join(segments[at].span())
  }

  span
}

// Tests many segments against a batch of obstacles together.
//
// Large obstacles overlap, so a tree of them can't keep them apart, and each segment would be
// tested against hundreds. But neighboring segments are near the same few. So this halves the
// segments again and again, and drops the obstacles that come nowhere near each half.

import ./box_tree { split_at_median }
import ./envelopes { Envelope }
import ./geometry { Segment }
import ./obstacles { Obstacle }
import ./scene { Scene, misses_all }

// With so few obstacles left, testing each is quicker than halving again.
const few = 8

// With this many obstacles left for each segment, the batch's tree is quicker.
const crowded = 4

type Numbered { number: Size, segment: Segment }

// Returns whether any of the obstacles stops each segment.
pub fn find_stopped(segments: [Segment], obstacles: [Obstacle], indexed: Scene) -> List<Bool> {
  var group =
    List.filled_by(segments.size, number => Numbered { number, segment: segments[number] })
  var stopped = List.filled(segments.size, false)
  mark(edit stopped, edit group, obstacles.map(obstacle => obstacle.envelope()), indexed)
  stopped
}

fn mark(edit stopped: [Bool], edit group: [Numbered], envelopes: [Envelope], indexed: Scene) {
  decreases group.size

  first = group.first() else return
  var region = first.segment.span()
  for member in group { region = region.join(member.segment.span()) }
  near = envelopes.filter(envelope => envelope.may_meet(region))
  if near.size > few and near.size <= crowded * group.size {
    axis = (region.high - region.low).dominant_axis()
    _ = split_at_median(edit group, member => member.segment.to.component(axis))
    half = group.size / 2
    mark(edit stopped, edit group[..half], near, indexed)
    mark(edit stopped, edit group[half..], near, indexed)
    return
  }

  for member in group {
    if near.size > few or near.any(envelope => envelope.may_meet(member.segment.span())) {
      stopped[member.number] = not indexed.is_clear(member.segment.from, member.segment.to)
    }
  }
}

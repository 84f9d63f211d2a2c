// A tree of nested boxes and envelopes around obstacles, which can be added to. Each part of it is
// built again once it has doubled. So it stays balanced, and about as quick to search as if it were
// built at once, and adding an obstacle takes little time on average.

import ./beams { Beam }
import ./envelopes { Envelope }
import ./geometry { Bounds, Segment, larger, smaller }
import ./obstacles { Obstacle, touches_within_box, touches_within_envelope }
import ./splitting { move_to_front, split_at_median }
import ./tolerances { max_extent }

// Most visits of a search only read `bounds`, so the rest is kept out of its way.
pub type ObstacleTree {
  bounds: Bounds,
  content: Content,
  pub readonly obstacles: ProofOnly<List<Obstacle>>,
}
  claim every obstacle in @obstacles {
    obstacle.is_valid()
      and @bounds.holds(obstacle.bounds())
      and @content.envelope().holds(obstacle.envelope())
  }
  claim match @content {
    :one(obstacle) =>
      identical(@obstacles, [obstacle.value]) and identical(@bounds, obstacle.bounds())
    :fork(fork) => is_permutation(fork.first.obstacles + fork.second.obstacles, @obstacles)
  }
  claim not @obstacles.is_empty() and @bounds.fits(max_extent)

type Content = one(Box<Obstacle>) | fork(Box<Fork>)

fn Content.envelope(self) -> Envelope {
  match self {
    :one(obstacle) => obstacle.envelope()
    :fork(fork) => fork.envelope
  }
}

type Fork {
  first: ObstacleTree,
  second: ObstacleTree,
  is_snug: Bool,  // Whether a search tests the envelope too.
  envelope: Envelope,

  // A new obstacle goes in the first half if it's below the median on this axis.
  axis: Axis,
  median: F64,

  room: Size,  // How many more it takes before it's built again.
}

// Obstacles are sorted by where their middles are, and less so by the way that they lean. So those
// that cross at one place end up in separate bundles.
type Place = [F64; 6]
type Axis = Int where 0 <= it < 6

// How much the lean counts. It's small so that neighbors are sorted together first. The number only
// affects speed and isn't critical, but at 0 a leaning mesh takes several times as long.
const lean_weight = 0.125

fn place_of(obstacle: Obstacle) -> Place {
  envelope = obstacle.envelope()
  (start, end) = (envelope.start.center(), envelope.end.center())
  (middle, lean) = (obstacle.bounds().center(), (end - start) * lean_weight)
  [middle.x, middle.y, middle.z, lean.x, lean.y, lean.z]
}

type Entry { obstacle: Obstacle, place: Place }

pub fn ObstacleTree.new(obstacles: [Obstacle]) -> ObstacleTree {
  require not obstacles.is_empty()
  proved require every obstacle in obstacles { obstacle.is_valid() }

  claim is_permutation(result.obstacles, obstacles)

  var entries = obstacles.map(obstacle => Entry { obstacle, place: place_of(obstacle) })
  build(edit entries)
}

// Splits the entries at their median, along the axis on which they're most spread out.
fn build(edit entries: [Entry]) -> ObstacleTree {
  require not entries.is_empty()
  proved require every entry in entries { entry.obstacle.is_valid() }
  decreases entries.size

  claim is_permutation(entries, old entries)
  claim identical(result.obstacles, entries.map(entry => entry.obstacle))

  if entries.size == 1 {
    obstacle = entries[0].obstacle
    return ObstacleTree {
      bounds: obstacle.bounds(),
      content: :one(Box.of(obstacle)),
      obstacles: proof_only([obstacle]),
    }
  }

  axis = widest_axis(entries)
  median = split_at_median(edit entries, entry => entry.place[axis])
  half = entries.size / 2
  first = build(edit entries[..half])
  second = build(edit entries[half..])
  envelope = first.content.envelope().join(second.content.envelope())
  ObstacleTree {
    bounds: first.bounds.join(second.bounds),
    obstacles: proof_only(first.obstacles + second.obstacles),
    content: :fork(Box.of(Fork {
      first,
      second,
      envelope,
      axis,
      median,
      is_snug: envelope.is_snug(),
      room: entries.size,
    })),
  }
}

fn widest_axis(entries: [Entry]) -> Axis {
  require not entries.is_empty()

  var low = entries[0].place, high = entries[0].place
  for entry in entries {
    for axis in 0..6 {
      low[axis] = smaller(low[axis], entry.place[axis])
      high[axis] = larger(high[axis], entry.place[axis])
    }
  }

  var widest: Axis = 0
  for axis in 1..6 {
    if high[axis] - low[axis] > high[widest] - low[widest] { widest = axis }
  }

  widest
}

pub fn ObstacleTree.add(edit self, obstacles: [Obstacle]) {
  proved require every obstacle in obstacles { obstacle.is_valid() }

  claim is_permutation(@obstacles, old @obstacles + obstacles)

  if obstacles.is_empty() { return }
  if edit @content is :fork(fork) and obstacles.size < fork.room {
    var batch = copy obstacles
    below = move_to_front(edit batch, 0, obstacle => place_of(obstacle)[fork.axis] < fork.median)
    fork.first.add(batch[..below])
    fork.second.add(batch[below..])
    fork.room -= obstacles.size
    @bounds = fork.first.bounds.join(fork.second.bounds)
    fork.envelope = fork.first.content.envelope().join(fork.second.content.envelope())
    fork.is_snug = fork.envelope.is_snug()
    @obstacles = proof_only(fork.first.obstacles + fork.second.obstacles)
    return
  }

  var all = copy obstacles
  @gather(edit all)
  self = ObstacleTree(all)
}

// Pushes every obstacle in the tree.
fn ObstacleTree.gather(self, edit all: List<Obstacle>) {
  claim is_permutation(all, old all + @obstacles)

  match @content {
    :one(obstacle) => all.push(obstacle.value)
    :fork(fork) => {
      fork.first.gather(edit all)
      fork.second.gather(edit all)
    }
  }
}

// Returns an obstacle that touches the segment, if any does.
pub fn ObstacleTree.find_blocker(self, segment: Segment) -> Obstacle? {
  claim @is_answer(result, segment)

  @enter(segment, Beam.along(segment))
}

pub spec fn ObstacleTree.is_answer(self, blocker: Obstacle?, segment: Segment) -> Bool {
  if blocker is some(found) {
    found.touches(segment) and any obstacle in @obstacles { identical(obstacle, found) }
  } else {
    every obstacle in @obstacles { not obstacle.touches(segment) }
  }
}

// This is the part of a search that's too common to be worth a call.
inline fn ObstacleTree.enter(self, segment: Segment, beam: Beam) -> Obstacle? {
  proved require identical(beam, Beam.along(segment))
  claim @is_answer(result, segment)

  if beam.may_touch(@bounds) { return @search(segment, beam) }
  prove every obstacle in @obstacles { not obstacle.touches(segment) } by {
    touches_within_box(obstacle, @bounds, segment)
  }

  none
}

fn ObstacleTree.search(self, segment: Segment, beam: Beam) -> Obstacle? {
  proved require identical(beam, Beam.along(segment)), beam.may_touch(@bounds)
  claim @is_answer(result, segment)

  match @content {
    :one(obstacle) => {
      // This is `touches`, less the test of the box that `enter` has already made.
      is_touched = obstacle.envelope().may_touch(beam) and obstacle.touches_nearby(segment, beam)
      if is_touched { obstacle.value } else { none }
    }
    :fork(fork) => {
      if fork.is_snug and not fork.envelope.may_touch(beam) {
        prove every obstacle in @obstacles { not obstacle.touches(segment) } by {
          touches_within_envelope(obstacle, fork.envelope, segment)
        }

        return none
      }

      fork.first.enter(segment, beam) else fork.second.enter(segment, beam)
    }
  }
}

// Finishes a growth as a drawing, which is a value of its own and leaves the growth as it was.

part of branches

// How to finish a drawing. The options are all off by default, and apply in this order.
pub data Finish {
  // Keeps only the roots, the nodes that reached a point, and their ancestors.
  cut_dead_ends: Bool = false,

  // A child goes, with all that it carries, if the longest way from its parent through it to a tip
  // is shorter than this. But each node keeps its longest child, the older on a tie. Lengths that
  // are within a millionth of a step count as equal.
  shortest_twig: F64 = 0.0,

  // From 0 to 16. Each pass moves every node but the roots and tips halfway to its parent, unless
  // a segment would then touch an obstacle.
  smoothing_passes: Int = 0,
}

const max_passes = 16

pub type BadFinish = shortest_twig | smoothing_passes

BadFinish is Shown {
  fn text(self) -> Text {
    match self {
      :shortest_twig => "shortest_twig has to be at least 0"
      :smoothing_passes => "smoothing_passes has to be from 0 to {max_passes}"
    }
  }
}

pub data Drawing {
  nodes: List<Node>,  // In order of birth, and renumbered from 0.
  strokes: List<Stroke>,
  reached_by: List<Size?>,  // For each point, the nearest of these nodes that it sees within reach.
  unreached: List<Unreached>,  // The points that have no such node, in order.
}

// Returns a finished drawing of what has grown so far.
pub fn Growth.drawing(self, thickness: Thickness, finish: Finish = Finish {}) -> Drawing
    fails BadFinish {
  claim never panics except ["deep recursion"]
  claim succeeds == (finish.shortest_twig >= 0.0 and 0 <= finish.smoothing_passes <= 16)

  // A drawing keeps the skeleton's rules.
  claim if succeeds { leads_to_roots(result.nodes, @skeleton.root_count) }
  claim if succeeds { result.nodes.size >= @skeleton.root_count }
  claim if succeeds { tips_add_up(result.nodes) }
  claim if succeeds {
    every node in result.nodes {
      identical(node.radius, thickness.tip_radius * F64(node.tips).pow(1.0 / thickness.exponent))
    }
  }

  claim if succeeds {
    every node in result.nodes {
      if node.parent is some(parent) {
        misses_all(@scene.obstacles, result.nodes[parent].position, node.position)
      }
    }
  }

  // Its nodes are the growth's, in the same order and with the same parents.
  claim if succeeds {
    every at, node in result.nodes {
      node.grown_as < @skeleton.joints.size
        and (at == 0 or result.nodes[at - 1].grown_as < node.grown_as)
        and node.round == @skeleton.joints[node.grown_as].round
        and if node.parent is some(parent) {
          @skeleton.joints[node.grown_as].parent == result.nodes[parent].grown_as
        } else {
          node.grown_as == at
        }
    }
  }

  claim if succeeds {
    @is_true_account(result.reached_by, result.unreached, result.nodes.map(node => node.position))
  }

  // Every segment is in exactly one stroke, strokes have no others, and there's one for each tip.
  claim if succeeds {
    every stroke in result.strokes { stroke.follows(result.nodes) }
  }

  claim if succeeds {
    every at, node in result.nodes {
      strokes.times_drawn(result.strokes, at) == Int(node.parent is not none)
    }
  }

  claim if succeeds {
    every stroke in result.strokes {
      stroke.nodes.last() is some(last) and is_tip(result.nodes, last)
    }
  }

  claim if succeeds {
    result.strokes.size == range_list(0, result.nodes.size).count(at => is_tip(result.nodes, at))
  }

  // Only smoothing moves a node, and never a root or a tip.
  claim if succeeds {
    every at, node in result.nodes {
      if finish.smoothing_passes == 0 or node.parent is none or is_tip(result.nodes, at) {
        identical(node.position, @skeleton.joints[node.grown_as].position)
      }
    }
  }

  // With dead ends cut, no branch ends out of reach of every point.
  claim if succeeds and finish.cut_dead_ends {
    every at, node in result.nodes {
      if node.parent is not none and is_tip(result.nodes, at) {
        any target in @targets { @is_reached_from(node.position, target) }
      }
    }
  }

  claim if succeeds {
    every at in 0..@skeleton.joints.size {
      if @must_keep(at, finish) {
        any node in result.nodes { node.grown_as == at }
      }
    }
  }

  if not finish.shortest_twig >= 0.0 { fail :shortest_twig }
  if not 0 <= finish.smoothing_passes <= max_passes { fail :smoothing_passes }

  var drawn = @pruned(finish)
  spec pruned = drawn
  for pass in 0..finish.smoothing_passes {
    invariant smoothing.is_clear(drawn, @scene) and smoothing.only_moves(drawn, pruned)
    invariant pass > 0 or identical(drawn, pruned)

    smoothing.smooth(edit drawn, @scene)
  }

  nodes = drawn.nodes(thickness)
  prove every at in 0..nodes.size {
    if is_tip(nodes, at) { not pruned.has_child(at) }
  }

  (reached_by, unreached) = @account(drawn)
  Drawing { nodes, strokes: strokes.join(nodes), reached_by, unreached }
}

// Returns the skeleton without the dead ends and twigs that the options cut.
fn Growth.pruned(self, finish: Finish) -> Skeleton {
  claim result.is_part_of(@skeleton) and smoothing.is_clear(result, @scene)
  claim every joint in result.joints {
    identical(joint.position, @skeleton.joints[joint.grown_as].position)
  }

  claim every at, joint in result.joints {
    if finish.cut_dead_ends and joint.parent is not none and not result.has_child(at) {
      any target in @targets { @is_reached_from(joint.position, target) }
    }
  }

  claim every at in 0..@skeleton.joints.size {
    if @must_keep(at, finish) {
      any joint in result.joints { joint.grown_as == at }
    }
  }

  var kept = if finish.cut_dead_ends {
    pruning.leading_to(@skeleton, @targets.filter_map(target => target.reached_by(@settings)))
  } else {
    List.filled(@skeleton.joints.size, true)
  }

  prove every target in @targets {
    if target.reached_by(@settings) is some(node) {
      @is_reached_from(@skeleton.joints[node].position, target)
    }
  }

  pruning.cut_twigs(@skeleton, edit kept, finish.shortest_twig, @settings.step)
  @skeleton.only(kept)
}

// Unless twigs are cut, a node that reached a point stays, and with no pruning they all do.
spec fn Growth.must_keep(self, node: Int, finish: Finish) -> Bool {
  finish.shortest_twig == 0.0
    and (not finish.cut_dead_ends
      or any target in @targets { target.reached_by(@settings) == node })
}

// Returns which of a drawing's nodes reaches each point, and lists the points that none does. What
// the growth recorded won't do, since a point stops looking once it's reached.
fn Growth.account(self, drawn: Skeleton) -> (List<Size?>, List<Unreached>) {
  claim @is_true_account(result.0, result.1, drawn.joints.map(joint => joint.position))

  run = NodeRun(drawn.joints, 0)
  only_in_reach = Settings { ..@settings, sight: @settings.reach }
  var reached_by = List<Size?>(), unreached = List<Unreached>()
  for index, target in @targets {
    // These are the parts of `is_true_account`, for the points so far.
    invariant reached_by.size == index
    invariant every done, found in reached_by {
      @is_nearest_in_reach(found, @targets[done], drawn.joints.map(joint => joint.position))
    }

    invariant every entry in unreached { entry.index < index and @is_true_entry(entry) }
    invariant every at in 1..unreached.size { unreached[at - 1].index < unreached[at].index }
    invariant every done, found in reached_by {
      unreached.count(listed => listed.index == done) == Int(found is none)
    }

    var fresh = Target { position: target.position }
    if not target.is_in_obstacle() { _ = fresh.look(run, drawn.joints, only_in_reach, @scene) }

    // This step isn't needed, but it shortens one of the slowest proofs in a user's first build.
    prove @is_nearest_in_reach(
      fresh.nearest()?.node,
      target,
      drawn.joints.map(joint => joint.position),
    )

    reached_by.push(fresh.nearest()?.node)
    if fresh.nearest() is none {
      reason = @reason_if_missed(target)
      unreached.push(Unreached { index, position: target.position, reason })
    }
  }

  (reached_by, unreached)
}

fn Growth.reason_if_missed(self, target: Target) -> Reason {
  if target.reached_by(@settings) is none { why_unreached(target) } else { :trimmed }
}

// Whether each point is either reached by one of the nodes at these places or listed once, in
// order.
spec fn Growth.is_true_account(
  self,
  reached_by: [Size?],
  unreached: [Unreached],
  places: [Point],
) -> Bool {
  reached_by.size == @targets.size
    and (every index, found in reached_by { @is_nearest_in_reach(found, @targets[index], places) })
    and (every index, found in reached_by {
      unreached.count(listed => listed.index == index) == Int(found is none)
    })
    and (every at in 1..unreached.size { unreached[at - 1].index < unreached[at].index })
    and every listed in unreached { @is_true_entry(listed) }
}

// Whether `found` is the nearest node that the target sees within reach. It's none if there's no
// such node, or if the target is in an obstacle.
spec fn Growth.is_nearest_in_reach(self, found: Size?, target: Target, places: [Point]) -> Bool {
  if found is some(node) {
    node < places.size and @is_reached_from(places[node], target) and every place in places {
      if @is_reached_from(place, target) {
        distance_squared(places[node], target.position) <= distance_squared(place, target.position)
      }
    }
  } else {
    not misses_all(@scene.obstacles, target.position, target.position)
      or every place in places { not @is_reached_from(place, target) }
  }
}

spec fn Growth.is_reached_from(self, place: Point, target: Target) -> Bool {
  distance_squared(place, target.position) <= @settings.reach * @settings.reach
    and misses_all(@scene.obstacles, place, target.position)
}

// Whether a listed point is trimmed if the growth reached it, and otherwise has a reason that's
// true of the growth.
spec fn Growth.is_true_entry(self, listed: Unreached) -> Bool {
  listed.index < @targets.size
    and identical(listed.position, @targets[listed.index].position)
    and if @targets[listed.index].reached_by(@settings) is none {
      @is_true_reason(listed.reason, @targets[listed.index])
    } else {
      listed.reason == :trimmed
    }
}

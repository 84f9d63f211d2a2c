// Finishes a growth as a drawing, which is a value of its own and leaves the growth as it was.

part of branches

// How to finish a drawing. The options are all off by default, and apply in this order.
pub data Finish {
  // Keeps only the roots, the nodes that reached a point, and their ancestors.
  cut_dead_ends: Bool = false,

  // A child goes, with all that it carries, if the longest way from its parent through it to a tip
  // is shorter than this. But each node keeps its longest child.
  shortest_twig: F64 = 0.0,

  // From 0 to 16. Each pass moves every node but the roots and tips halfway to its parent, unless
  // a segment would then touch an obstacle.
  smoothing_passes: Int = 0,
}

const max_passes = 16

pub type BadFinish = shortest_twig | smoothing_passes

BadFinish is Shown {
  fn text(self) -> Text {
    match self {
      :shortest_twig => "shortest_twig has to be at least 0"
      :smoothing_passes => "smoothing_passes has to be from 0 to {max_passes}"
    }
  }
}

pub data Drawing {
  nodes: List<Node>,  // In order of birth, and renumbered from 0.
  strokes: List<Stroke>,
  reached_by: List<Size?>,  // For each point, the nearest of these nodes that it sees within reach.
  unreached: List<Unreached>,  // The points that have no such node, in order.
}

// Returns a finished drawing of what has grown so far.
pub fn Growth.drawing(self, thickness: Thickness, finish: Finish = Finish {}) -> Drawing
    fails BadFinish {
  if not finish.shortest_twig >= 0.0 { fail :shortest_twig }
  if not 0 <= finish.smoothing_passes <= max_passes { fail :smoothing_passes }

  var kept = if finish.cut_dead_ends {
    pruning.leading_to(@skeleton, @targets.filter_map(target => target.reached_by(@settings)))
  } else {
    List.filled(@skeleton.joints.size, true)
  }

  pruning.cut_twigs(@skeleton, edit kept, finish.shortest_twig)
  var drawn = @skeleton.only(kept)
  for _ in 0..finish.smoothing_passes { smoothing.smooth(edit drawn, @scene) }

  nodes = drawn.nodes(thickness)
  (reached_by, unreached) = @account(drawn)
  Drawing { nodes, strokes: strokes.join(nodes), reached_by, unreached }
}

// Returns which of a drawing's nodes reaches each point, and lists the points that none does. What
// the growth recorded won't do, since a point stops looking once it's reached.
fn Growth.account(self, drawn: Skeleton) -> (List<Size?>, List<Unreached>) {
  run = NodeRun(drawn.joints, 0)
  only_in_reach = Settings { ..@settings, sight: @settings.reach }
  var reached_by = List<Size?>(), unreached = List<Unreached>()
  for index, target in @targets {
    reason = @reason_if_missed(target)
    var fresh = Target { position: target.position }
    if reason != :in_obstacle { _ = fresh.look(run, drawn.joints, only_in_reach, @scene) }
    reached_by.push(fresh.nearest?.node)
    if fresh.nearest is none {
      unreached.push(Unreached { index, position: target.position, reason })
    }
  }

  (reached_by, unreached)
}

fn Growth.reason_if_missed(self, target: Target) -> Reason {
  if target.reached_by(@settings) is none { @why_unreached(target) } else { :trimmed }
}

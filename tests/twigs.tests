// Which twigs a drawing keeps: plain examples, and then lengths that tie or nearly do.

import branches { BadFinish, Finish, Growth, Node, Settings, point }
import random
import ./helpers { forked_side, grown_as, grown_in_turn, paths, reasons, thickness, two_twigs }

test "a twig goes only if it's shorter than the shortest twig" {
  growth = two_twigs()
  expect growth.drawing(thickness, Finish { shortest_twig: 1.0 }) == growth.drawing(thickness)

  drawing = growth.drawing(thickness, Finish { shortest_twig: 1.5 })
  expect grown_as(drawing) == [0, 1, 2, 3, 4, 6, 7, 8] and drawing.nodes[0].tips == 2
  expect paths(drawing) == [[0, 1, 2, 3, 4], [1, 5, 6, 7]]
  expect reasons(drawing.unreached) == [(1, :trimmed)] and drawing.reached_by == [4, none, 7]
}

test "an infinite shortest twig leaves the longest child, and the older of two that tie" {
  growth = two_twigs()
  drawing = growth.drawing(thickness, Finish { shortest_twig: F64.infinity() })
  expect grown_as(drawing) == [0, 1, 2, 3, 4] and paths(drawing) == [[0, 1, 2, 3, 4]]
  expect reasons(drawing.unreached) == [(1, :trimmed), (2, :trimmed)]
  expect growth.nodes(thickness).size == 9 and growth.unreached().is_empty()
}

test "the longer child stays, and the thicker one goes" {
  drawing = forked_side().drawing(thickness, Finish { shortest_twig: 4.0 })
  expect paths(drawing) == [[0, 1, 2, 3, 4, 5, 6]] and drawing.strokes[0].radii == [1.0; 7]
  expect reasons(drawing.unreached) == [(1, :trimmed), (2, :trimmed)]
}

test "dead ends are cut before twigs are measured" {
  var growth = grown_in_turn([point(2.0, 0.0)])
  growth.add_points([point(-9.0, 0.0)])
  for _ in 0..3 { expect growth.grow_round() }
  finish = Finish { shortest_twig: 2.5 }
  expect grown_as(growth.drawing(thickness, finish)) == [0, 3, 4, 5]
  expect grown_as(growth.drawing(thickness, Finish { ..finish, cut_dead_ends: true })) == [0, 1, 2]
}

test "a bad twig length is refused by name" {
  finish = Finish { shortest_twig: each(-1.0, F64.nan(), -F64.infinity()) }
  expect two_twigs().drawing(thickness, finish) fails BadFinish.shortest_twig
  expect "{BadFinish.shortest_twig}" == "shortest_twig has to be at least 0"
}

fn kept(growth: Growth, shortest_twig: F64) -> List<Size> {
  grown_as(growth.drawing(thickness, Finish { shortest_twig }))
}

// Two branches of five steps, of which the older is slanted.
fn equal_branches(x: F64) -> Growth {
  grown_in_turn([point(x + 3.0, 4.0), point(x - 5.0, 0.0)], root: point(x, 0.0))
}

test "the older of two equal branches stays, wherever the scene is" {
  growth = equal_branches(each(10.0, 0.0, 100.0))
  expect growth.nodes(thickness).size == 11
  drawing = growth.drawing(thickness, Finish { shortest_twig: each(5.5, F64.infinity()) })
  expect grown_as(drawing) == [0, 1, 2, 3, 4, 5]
  expect drawing.reached_by == [5, none]
  expect reasons(drawing.unreached) == [(1, :trimmed)]
}

test "a branch that's as long as the shortest twig stays, wherever the scene is" {
  drawing = equal_branches(each(10.0, 0.0, 100.0)).drawing(thickness, Finish { shortest_twig: 5.0 })
  expect drawing.nodes.size == 11 and drawing.strokes.size == 2 and drawing.unreached.is_empty()
}

test "a twig goes only if it's too short by more than a millionth of a step" {
  step = each(1.0, 1000.0)
  settings = Settings { step, reach: 0.25 * step }
  growth = grown_in_turn([point(0.0, 5.0) * step, point(-5.0, 0.0) * step], settings)
  expect kept(growth, 5.0000005 * step).size == 11
  expect kept(growth, 5.000002 * step) == [0, 1, 2, 3, 4, 5]
}

test "the oldest child that's within a millionth of a step of the longest stays" {
  first = point(0.0, 0.5)
  expect kept(grown_in_turn([first, point(-0.5000005, 0.0)]), 1.0) == [0, 1]
  expect kept(grown_in_turn([first, point(-0.500002, 0.0)]), 1.0) == [0, 2]
  expect kept(grown_in_turn([first, point(-0.5000008, 0.0), point(0.5000016, 0.0)]), 1.0) == [0, 2]
}

// The nodes to keep if every segment is one step long. It counts steps, so nothing is rounded.
fn kept_by_counting(nodes: [Node], fewest_steps: F64) -> List<Size> {
  var steps = List.filled(nodes.size, 1)
  for at, node in reverse nodes {
    if node.parent is some(parent) { steps[parent] = max(steps[parent], steps[at] + 1) }
  }

  var staying = List<Size>()
  for at, node in nodes {
    if node.parent is some(parent) {
      if not staying.has(parent) { continue }
      children = nodes.filter(child => child.parent == parent).map(child => child.grown_as)
      is_longest = children.min_by(child => (-steps[child], child)) == at
      if not is_longest and F64(steps[at]) < fewest_steps { continue }
    }

    staying.push(at)
  }

  staying
}

// With a reach of a step, no step is cut short. No twig here has 100 steps, so README.md allows
// coordinates of up to 10 million steps.
test "twigs of whole steps are cut as if their steps were counted, at any place and scale" (
  seed: u32,
  is_flat: Bool,
) {
  var rng = random.new(seed)
  step = (1.0 + rng.float()).ldexp(rng.between(-100, 100))
  spread = point(step, step, if is_flat { 0.0 } else { step })
  root = (point(rng.float(), rng.float(), rng.float()) - 0.5) * spread * 2.0
    * F64(10.0).powi(rng.below(8))
  var growth = Growth([root], Settings { step, reach: step })
  growth.add_points(List.filled_by(60, _ => {
    root + (point(rng.float(), rng.float(), rng.float()) - 0.5) * spread * 16.0
  }))

  growth.grow()
  for fewest_steps in [1.0, 1.5, 2.0, 3.0, 5.0, F64.infinity()] {
    expect kept(growth, fewest_steps * step)
      == kept_by_counting(growth.nodes(thickness), fewest_steps)
  }
}

test "a twig of 1,000 steps is measured within the slack, a million steps from the origin" (
  seed: u32,
) {
  var rng = random.new(seed)
  root = point(999_000.0, -999_000.0, 999_000.0)
  way = point(rng.float(), rng.float(), rng.float()).normalize() else panic("a random way isn't 0")
  growth = grown_in_turn([root + way * 1000.0, root + point(-1000.0, 0.0)], root: root)
  expect kept(growth, 1000.0).size == 2001
  expect kept(growth, 1000.5) == List.filled_by(1001, node => node)
}

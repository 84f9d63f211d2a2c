import ./geometry { point }

// A root with one child that forks three ways, beside a root with no children.
fn fork_and_seed() -> Skeleton {
  var skeleton = Skeleton([point(0.0, 0.0), point(9.0, 0.0)])
  skeleton.sprout(0, point(0.0, 1.0), 1)
  for x in [-1.0, 0.0, 1.0] { skeleton.sprout(2, point(x, 2.0), 2) }
  skeleton
}

test "a node knows its parent, its root, its round and its tips" {
  nodes = fork_and_seed().nodes(Thickness { tip_radius: 1.0 })
  expect nodes.map(node => node.parent) == [none, none, 0, 2, 2, 2]
  expect nodes.map(node => node.root) == [0, 1, 0, 0, 0, 0]
  expect nodes.map(node => node.round) == [0, 0, 1, 2, 2, 2]
  expect nodes.map(node => node.tips) == [3, 1, 3, 1, 1, 1]
}

test "a fork keeps the sum of its radii's powers" {
  exponent = each(1.0, 2.0, 2.5, 3.0)
  nodes = fork_and_seed().nodes(Thickness { tip_radius: 0.5, exponent })
  expect nodes[3].radius == 0.5
  expect nodes[2].radius.pow(exponent).is_near(3.0 * F64(0.5).pow(exponent), 1e-12)
  expect nodes[0].radius == nodes[2].radius
}

test "a node carries the tips that lead back through it" (parents: List<u8>) {
  var skeleton = Skeleton([point(0.0, 0.0), point(1.0, 0.0)])
  for pick in parents {
    skeleton.sprout(Int(pick) % skeleton.joints.size, point(0.0, 0.0), 1)
  }

  nodes = skeleton.nodes(Thickness { tip_radius: 1.0 })

  var walks_through = List.filled(nodes.size, 0)
  for tip in 0..nodes.size {
    if nodes.any(node => node.parent == tip) { continue }
    var at = tip
    walks_through[at] += 1
    while nodes[at].parent is some(parent) {
      at = parent
      walks_through[at] += 1
    }

    expect at == nodes[tip].root
  }

  for at, node in nodes { expect node.tips == walks_through[at] }
}

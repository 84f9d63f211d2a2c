import ./geometry { Segment, distance_squared }
import ./tests/spots { Spot }

test "the nearest is the one that a scan finds" (
  spots: List<Spot>,
  target: Spot,
  limit: u8,
  walls: List<(Spot, Spot)>,
) {
  sites = List.filled_by(spots.size, node => Site { node, position: spots[node].point() })
  obstacles = walls.map(((a, b)) => Obstacle.rod(a.point(), b.point(), 0.0))
  to = target.point()
  allowed = sites
    .filter(site => not obstacles.any(wall => wall.touches(Segment { from: site.position, to })))
    .map(site => Sighting {
      node: site.node,
      distance_squared: distance_squared(site.position, to),
    })
    .filter(seen => seen.distance_squared <= F64(limit))

  found = find_nearest(NodeTree(sites), to, F64(limit), Scene(obstacles))
  expect found == allowed.min_by(seen => (seen.distance_squared, seen.node))
}

import ./geometry { distance_squared, point }

// So few coordinates make for many ties and repeats.
type Coordinate = u8 where it < 6
data Spot { x: Coordinate, y: Coordinate, z: Coordinate }

fn Spot.point(self) -> Point { point(F64(@x), F64(@y), F64(@z)) }

test "a segment finds each box that it touches" (
  corners: List<(Spot, Spot)>,
  from: Spot,
  to: Spot,
) {
  boxes = corners.map(((a, b)) => Bounds.between(a.point(), b.point()))
  tree = BoxTree(boxes)
  segment = Segment { from: from.point(), to: to.point() }
  expect tree.find_along(segment, _ => false) is none
  for wanted, box in boxes {
    found = tree.find_along(segment, item => item == wanted)
    expect if box.may_touch(segment) { found == wanted } else { found is none }
  }
}

test "the nearest is the one that a scan finds" (
  spots: List<Spot>,
  target: Spot,
  limit: u8,
  skipped: u8,
) {
  tree = BoxTree(spots.map(spot => Bounds.at(spot.point())))
  away = spots.map(spot => distance_squared(spot.point(), target.point()))
  allowed = List
    .filled_by(spots.size, item => item)
    .filter(item => { item % 3 != skipped % 4 and away[item] <= F64(limit) })

  found = tree.find_nearest(target.point(), F64(limit), item => item % 3 != skipped % 4)
  expect found == allowed.min_by(item => (away[item], item))
}

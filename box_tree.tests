import ./geometry { Point, point }

// So few coordinates make for many ties and repeats.
type Coordinate = u8 where it < 6
data Spot { x: Coordinate, y: Coordinate, z: Coordinate }

fn Spot.point(self) -> Point { point(F64(@x), F64(@y), F64(@z)) }

data Crate { number: Size, box: Bounds }

Crate is Bounded {
  fn bounds(self) -> Bounds { @box }
}

test "a segment finds each box that it touches" (
  corners: List<(Spot, Spot)>,
  from: Spot,
  to: Spot,
) {
  boxes = corners.map(((a, b)) => Bounds.between(a.point(), b.point()))
  tree = BoxTree(List.filled_by(boxes.size, number => Crate { number, box: boxes[number] }))
  segment = Segment { from: from.point(), to: to.point() }
  expect tree.find_along(segment, _ => false) is none
  for wanted, box in boxes {
    found = tree.find_along(segment, crate => crate.number == wanted)?.number
    expect if box.may_touch(segment) { found == wanted } else { found is none }
  }
}

// No proof depends on this, but searches would be slow without it.
test "a split puts the lower half first, even if centers tie" (first: Spot, rest: List<Spot>) {
  var entries = ([first] + rest).map(spot => {
    box = Bounds.at(spot.point())
    Entry { item: Crate { number: 0, box }, bounds: box }
  })

  split_along(edit entries, 1)
  heights = entries.map(entry => entry.bounds.low.y)
  half = heights.size / 2
  expect heights[..half].sorted() == heights.sorted()[..half]
}

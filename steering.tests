const unit = Settings { step: 1.0, reach: 0.1 }
const origin = point(0.0, 0.0)

test "a near point and a far one pull equally hard" {
  to = next_position(origin, [point(3.0, 4.0), point(-30.0, 40.0)], unit, Scene([]))
  expect to == point(0.0, 1.0)
}

test "a step doesn't overshoot" {
  expect next_position(origin, [point(0.0, 0.0, 0.5)], unit, Scene([])) == point(0.0, 0.0, 0.5)
}

test "when the pulls cancel, or nearly do, the node heads for the nearest point" {
  lift = each(0.0, 0.1)
  expect next_position(origin, [point(-9.0, lift), point(5.0, 0.0)], unit, Scene([]))
    == point(1.0, 0.0)
}

test "a step that rounding swallows isn't taken" {
  expect next_position(point(1e20, 0.0), [point(2e20, 0.0)], unit, Scene([])) is none
}

test "when the average way is blocked, the node heads for a point" {
  scene = Scene([:ball(point(0.0, 1.0), 0.2)])
  expect next_position(origin, [point(-6.0, 8.0), point(3.0, 4.0)], unit, scene) == point(0.6, 0.8)
}

test "a node doesn't step to where none of its points can see it" {
  scene = Scene([:rod(point(-1.0, 1.5), point(1.0, 1.5), 0.0)])
  expect next_position(origin, [point(-6.0, 8.0), point(3.0, 4.0)], unit, scene) == point(0.6, 0.8)
}

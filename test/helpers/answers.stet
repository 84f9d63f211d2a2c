// Reads back what a growth says. The tests in tests/ use this too.

import branches { Growth, Thickness }

// The node that reached each point, if any has.
pub fn reachers(growth: Growth) -> List<Size?> {
  List.filled_by(growth.point_count(), index => growth.reached_by(index))
}

pub fn have_same_answers(a: Growth, b: Growth) -> Bool {
  thickness = Thickness { tip_radius: 1.0 }
  a.nodes(thickness) == b.nodes(thickness)
    and a.unreached() == b.unreached()
    and reachers(a) == reachers(b)
}

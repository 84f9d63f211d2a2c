// The distances that shape a growth, in the same units as its points.

import ./tolerances { max_length, min_length }

pub data Settings {
  step: F64,   // How far a branch grows in one round.
  reach: F64,  // A point is reached once it can see a node that's this close.

  // A point ignores the nodes that are further away than this. Set it if many obstacles
  // together hide many points, since each of those is tested against every node that's in sight.
  sight: F64 = F64.infinity(),
}

pub type BadSetting = step | reach | sight

pub BadSetting is Shown {
  fn text(self) -> Text {
    match self {
      :step => "step has to be from {min_length} to {max_length}"
      :reach => "reach has to be from {min_length} to {max_length}"
      :sight => "sight has to be at least as long as reach"
    }
  }
}

internal spec fn Settings.is_valid(self) -> Bool {
  min_length <= @step <= max_length and min_length <= @reach <= max_length and @reach <= @sight
}

internal fn Settings.validate(self) fails BadSetting {
  claim succeeds == @is_valid()

  if not min_length <= @step <= max_length { fail :step }
  if not min_length <= @reach <= max_length { fail :reach }
  if not @sight >= @reach { fail :sight }
}

internal fn Settings.is_in_reach(self, distance_squared: F64) -> Bool {
  distance_squared <= @reach * @reach
}

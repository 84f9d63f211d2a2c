// Places for a test to take as parameters. So few coordinates make for many ties and repeats.

import branches { Point, point }

pub type Coordinate = u8 where it < 6
pub data Spot { x: Coordinate, y: Coordinate, z: Coordinate }

pub fn Spot.point(self) -> Point { point(F64(@x), F64(@y), F64(@z)) }

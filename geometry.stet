// Points in space. A flat drawing uses the same points, with z at 0.

import vectors

pub type Point = vectors.Vec3<F64>

pub fn point(x: F64, y: F64, z: F64 = 0.0) -> Point { vectors.vec3(x, y, z) }

// Points in space. A flat drawing uses the same points, with z at 0.

import vectors

pub type Point = vectors.Vec3<F64>

// The geometry multiplies up to four lengths together. Between these sizes, such a product neither
// overflows nor vanishes in an F64.
pub const max_length = 1e50
pub const min_length = 1e-50

pub fn point(x: F64, y: F64, z: F64 = 0.0) -> Point { vectors.vec3(x, y, z) }

// This is false for NaN and for the infinities too.
pub fn is_in_range(position: Point) -> Bool {
  position.x.abs() <= max_length
    and position.y.abs() <= max_length
    and position.z.abs() <= max_length
}

pub fn distance_squared(a: Point, b: Point) -> F64 { (b - a).length_squared() }

pub fn distance(a: Point, b: Point) -> F64 { distance_squared(a, b).sqrt() }

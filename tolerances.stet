// How much room the geometry leaves for floating point's errors, and how large its numbers can get.

// The geometry multiplies up to four lengths together. Between these sizes, such a product neither
// overflows nor vanishes in an F64.
pub const max_length = 1e50
pub const min_length = 1e-50

// The next three are only for claims, which have to rule out an overflow to rule out a NaN. Each is
// just a power of ten that's safely over what it stands for.

// A coordinate plus a radius, such as a side of an obstacle's box, or an envelope's radius.
pub const max_extent = 1e51

// An envelope's radius, plus the room that a beam adds to it.
pub const max_room = 1e52

// The way from a point to the side of a box that has been widened by that room.
pub const max_offset = 1e53

// Relative errors, as parts of the size of the coordinates. One operation can be wrong by 1.1e-16.

// For a plane or a box. It's well over what the few operations in one test can add up to.
pub const rounding = 1e-14

// For a shadow, whose test takes more operations.
pub const shadow_rounding = 1e-13

// For ruling out a segment as too far away. It's far more than `rounding`, so a search only skips
// what the planes would pass.
pub const search_rounding = 1e-11

// Absolute errors, for results that are too small for an F64 to hold in full.

// For such a result itself.
pub const underflow = 1e-290

// For one that's then multiplied by a length, as in a shadow's test.
pub const shadow_underflow = 1e-250

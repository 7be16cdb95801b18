// Measurements of the picture, whose origin is the top left corner of the first poster.

// The length of a square of road, and so of one notch on the drum's rim.
pub const notch = 60.0

pub fn left_of(position: Int) -> F64 { F64(position) * notch }
pub fn middle_of(position: F64) -> F64 { (position + 0.5) * notch }

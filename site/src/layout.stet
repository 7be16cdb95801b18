// Measurements of the picture, whose origin is the top left corner of the first poster.

// The length of a square of road, and so of one notch on the drum's rim.
pub const notch = 60.0

pub fn left_of(position: Int) -> F64 { F64(position) * notch }
pub fn middle_of(position: F64) -> F64 { (position + 0.5) * notch }

// How far a slot is round the drum, in degrees clockwise from the bottom. A drum that rolls to the
// right turns clockwise, so the slots go the other way in order to reach the road in turn.
pub fn angle_of(slot: F64, drum_size: Int) -> F64 { -360.0 * slot / F64(drum_size) }

// Measurements of the picture, whose origin is the top left corner of the first poster.
import math { tau }

// The length of a square of road, and so of one notch on the drum's rim.
pub const notch = 60.0

// The steamroller runs along the top of the words, so it never hides what it has printed.
pub const ground = 121.0

pub fn left_of(position: Int) -> F64 { F64(position) * notch }
pub fn middle_of(position: F64) -> F64 { (position + 0.5) * notch }

// How far a slot is round the drum, in degrees clockwise from the bottom. A drum that rolls to the
// right turns clockwise, so the slots go the other way in order to reach the road in turn.
pub fn angle_of(slot: F64, drum_size: Int) -> F64 { -360.0 * slot / F64(drum_size) }

// The rim is exactly as long as its notches, so the drum rolls without slipping.
pub fn drum_radius(drum_size: Int) -> F64 { left_of(drum_size) / tau }

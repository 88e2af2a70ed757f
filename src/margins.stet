// The margins that keep rounding from deciding which side of a station or an end a load is on.
// Each is a part of the bridge's length. They only work in the order of size that's claimed below.

// A line jumps at a shear's station and at a free tip. A load that's this close to a jump counts as
// being right on it, so this has to be far more than a position's rounding, which is about 1e-16.
pub const closeness = 1e-12

// An axle that's just off a tip is this far beyond it.
pub const just_off = 1e-11

// A gap that's longer than the bridge by this much keeps a vehicle's parts from being on it
// together.
pub const clearance = 1e-11

// A cause may place an axle this far off either end. The caller's own figure for the bridge's
// length may differ from the sum of the spans by a rounding.
const leeway = 1e-9

// An axle that's just off a tip doesn't count as on it, but a cause may still place it there.
claim closeness < just_off < leeway

// The axles on each side of a gap that clears the bridge can't both count as on its ends.
claim 2.0 * closeness < clearance

pub fn can_place_at(position: F64, bridge_length: F64) -> Bool {
  -(leeway * bridge_length) <= position <= bridge_length + leeway * bridge_length
}

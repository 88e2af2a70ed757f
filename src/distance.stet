// Adds up a row of lengths, such as a bridge's spans or a vehicle's spacings.
//
// What each addition loses to rounding is carried into the next (Kahan's sum). Otherwise a long row
// would drift by enough for an axle to miss a station that it should be right on.

part proofs/distance

pub data Distance { value: F64 = 0.0, lost: F64 = 0.0 }

// Says that what's being carried is no more than a few roundings.
pub spec fn Distance.is_close(self) -> Bool {
  0.0 <= @value and @lost.abs() <= 1e-15 * @value + 1e-50
}

// Says that `end` is `length` past `start`, but for rounding.
pub spec fn is_past(end: F64, start: F64, length: F64) -> Bool {
  (end - (start + length)).abs() <= 1e-14 * (start + length) + 1e-49
}

pub fn Distance.plus(self, length: F64) -> Distance {
  claim if @value >= 0.0 { result.value >= @value }

  gap = length + @lost
  value = if gap > 0.0 { @value + gap } else { @value }
  Distance { value, lost: gap - (value - @value) }
}

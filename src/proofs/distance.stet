// Why adding a length moves a distance on by that length.

part of distance

pub proof fn Distance.moves_on(self, length: F64) {
  require @is_close(), @value <= 1e40, 0.0 <= length <= 1e30
  claim @plus(length).is_close()
  claim is_past(@plus(length).value, @value, length)

  gap = length + @lost
  if gap > 0.0 {
    carries_little(@value, @lost, length)
  } else {
    waits_for_little(@value, @lost, length)
  }
}

proof fn carries_little(value: F64, lost: F64, length: F64) {
  require Distance { value, lost }.is_close(), value <= 1e40, 0.0 <= length <= 1e30
  claim is_past(value + (length + lost), value, length) by { cases lost >= 0.0 }
}

proof fn waits_for_little(value: F64, lost: F64, length: F64) {
  require Distance { value, lost }.is_close(), value <= 1e40, 0.0 <= length <= 1e30
  require not length + lost > 0.0
  claim is_past(value, value, length)
  claim Distance { value, lost: (length + lost) - (value - value) }.is_close()

  prove length <= -lost
}

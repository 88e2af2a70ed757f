// Why the joints of a bridge are in order, and each a span from the last.

part of bridge

pub proof fn joints_are_in_order(spans: [Span], early: Int, late: Int) {
  require 0 <= early <= late <= spans.size, every span in spans { span.length > 0.0 }
  claim 0.0 <= length_of(spans, early) <= length_of(spans, late)
  decreases late

  if late > 0 { joints_are_in_order(spans, min(early, late - 1), late - 1) }
}

// `length_of` shares its addition with the code, so this says that it really adds up the spans.
pub proof fn each_span_adds_its_length(spans: [Span], count: Int) {
  require 0 < count <= spans.size, every span in spans { 0.0 < span.length <= 1e30 }
  require length_of(spans, count) <= 1e40
  claim is_past(length_of(spans, count), length_of(spans, count - 1), spans[count - 1].length)
  claim distance_over(spans, count).is_close()
  decreases count

  joints_are_in_order(spans, count - 1, count)
  if count > 1 { each_span_adds_its_length(spans, count - 1) }
  distance_over(spans, count - 1).moves_on(spans[count - 1].length)
}

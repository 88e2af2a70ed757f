// Why the joints of a bridge are in order.

part of bridge

pub proof fn joints_are_in_order(spans: [Span], early: Int, late: Int) {
  require 0 <= early <= late <= spans.size, every span in spans { span.length > 0.0 }
  claim 0.0 <= length_of(spans, early) <= length_of(spans, late)
  decreases late

  if late > 0 { joints_are_in_order(spans, min(early, late - 1), late - 1) }
}

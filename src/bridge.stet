// A bridge as the caller describes it, and the checks that it has to pass.

part proofs/bridge

import ./distance { Distance }
import ./problem { Problem, is_magnitude, resolution }
import ./refusals { bridge_has, is_good_bridge }

// What holds the beam at one end of a span. The beam is continuous over all three kinds.
pub type Support =
  | free    // Nothing does. This is the tip of an overhang, or a place where the section changes.
  | pinned  // It can't move up or down, but can turn. A roller is the same here.
  | fixed   // It can neither move nor turn.

// A length of beam with one bending stiffness, EI. Only the ratios of the stiffnesses matter.
pub data Span { length: F64, stiffness: F64 }

// `spans[i]` runs from `supports[i]` to `supports[i + 1]`, from left to right.
pub data Bridge { spans: [Span], supports: [Support] }

// The length of the first `count` spans, added from the left.
pub spec fn length_of(spans: [Span], count: Int) -> F64 { distance_over(spans, count).value }

pub spec fn distance_over(spans: [Span], count: Int) -> Distance {
  decreases count

  if not 0 < count <= spans.size { return Distance {} }
  distance_over(spans, count - 1).plus(spans[count - 1].length)
}

// Returns the distance from the bridge's left end to `supports[joint]`.
pub fn Bridge.position_of(self, joint: Size) -> F64 {
  require joint <= @spans.size
  claim identical(result, length_of(@spans, joint))

  var position = Distance {}
  for i, span in @spans[..joint] {
    invariant identical(position, distance_over(@spans, i))

    position = position.plus(span.length)
  }

  position.value
}

pub fn Bridge.length(self) -> F64 { @position_of(@spans.size) }

pub type End = left | right

// Returns each end of the bridge that nothing holds.
pub fn Bridge.free_tips(self) -> List<End> {
  require @supports.size == @spans.size + 1

  var tips = List<End>()
  if @supports[0] == :free { tips.push(:left) }
  if @supports[@spans.size] == :free { tips.push(:right) }
  tips
}

// Returns true unless the beam could drop or tip over without bending.
pub fn is_stable(supports: [Support]) -> Bool {
  claim result
    == ((any support in supports { support == :fixed }) or any i, one in supports {
      one != :free and any other in supports[..i] { other != :free }
    })

  supports.has(:fixed) or supports.count(support => support == :pinned) >= 2
}

pub fn Bridge.check(self) fails Problem {
  claim succeeds == is_good_bridge(self)
  claim if fails problem { bridge_has(self, problem) }
  claim if succeeds { not length_of(@spans, @spans.size) > 1e40 }

  if @spans.is_empty() { fail :no_spans }
  if @supports.size != @spans.size + 1 { fail :wrong_support_count }
  if not is_stable(@supports) { fail :unstable }

  for i, span in @spans {
    if not is_magnitude(span.length) or not is_magnitude(span.stiffness) { fail :bad_span(i) }
  }

  shortest = resolution * @length()
  if @spans.find_where(span => span.length < shortest) is some(i) { fail :span_too_short(i) }
}

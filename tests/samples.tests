// Small generated inputs. Their numbers are exact in binary, so loads often land right on stations
// and supports.

import /girder
import /src/bridge { Bridge, Span, Support }
import /src/extremes { Loading, Range }
import /src/influence { Station }
import /src/traffic { Cause, Traffic }

pub type Small = Int where 1 <= it <= 12
pub type Eighths = Int where 0 <= it <= 8

pub data SpanDraw { length: Small, stiffness: Small, support_after: Support }

pub data BridgeDraw { first_support: Support, spans: List<SpanDraw> } where 1 <= spans.size <= 5

pub fn BridgeDraw.span_list(self) -> List<Span> {
  @spans.map(span => Span { length: F64(span.length), stiffness: F64(span.stiffness) })
}

pub fn BridgeDraw.support_list(self) -> List<Support> {
  var supports: List<Support> = [@first_support]
  for span in @spans { supports.push(span.support_after) }
  supports
}

pub data StationDraw { span: u8, eighths: Eighths }

pub fn StationDraw.on(self, bridge: Bridge) -> Station {
  Station { span: Int(@span) % bridge.spans.size, fraction: F64(@eighths) / 8.0 }
}

const unwritten = Loading {
  value: 99.0,
  from_axles: 99.0,
  from_spread: 99.0,
  cause: Cause { vehicle: -1, is_backward: true, step: -1 },
}

pub const blank = Range { minimum: unwritten, maximum: unwritten }

// Returns the ranges of moment and shear at one station.
pub fn ranges_at(bridge: Bridge, traffic: Traffic, station: Station) -> (Range, Range) {
  var moments = [blank], shears = [blank]
  girder.envelope(bridge, traffic, [station], edit moments, edit shears)
  (moments[0], shears[0])
}

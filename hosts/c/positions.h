// Works out where a cause puts each axle. Axles count from 1 at the front.
#include "girder.h"

// Returns how far axle `to` is behind axle `from`, which is negative if it's ahead. Only the gaps
// between the two are added, since a long one elsewhere would swamp them.
static inline double distance_behind(int64_t from, int64_t to, girder_Cause cause, const girder_Traffic *traffic) {
  if (to < from) return -distance_behind(to, from, cause, traffic);

  const girder_Vehicle *vehicle = &traffic->vehicles.data[cause.vehicle];
  double distance = 0;
  for (int64_t gap = from; gap < to; gap++) {
    distance += gap == vehicle->varying_gap ? cause.gap_length : vehicle->spacings.data[gap - 1];
  }
  return distance;
}

// Returns how far an axle is behind the front one.
static inline double offset_of(int64_t axle, girder_Cause cause, const girder_Traffic *traffic) {
  return distance_behind(1, axle, cause, traffic);
}

// Returns how far the front axle is past the end where its vehicle entered.
static inline double front_of(girder_Cause cause, const girder_Traffic *traffic, double bridge_length) {
  if (cause.step != girder_placed_step) return cause.step * traffic->step_length;

  double placed = cause.is_backward ? bridge_length - cause.position : cause.position;
  return placed + offset_of(cause.axle, cause, traffic);
}

// Returns an axle's position, from the bridge's left end.
static inline double position_of(int64_t axle, girder_Cause cause, const girder_Traffic *traffic, double bridge_length) {
  if (cause.step == girder_placed_step) {
    double behind = distance_behind(cause.axle, axle, cause, traffic);
    return cause.is_backward ? cause.position + behind : cause.position - behind;
  }

  double traveled = front_of(cause, traffic, bridge_length) - offset_of(axle, cause, traffic);
  return cause.is_backward ? bridge_length - traveled : traveled;
}

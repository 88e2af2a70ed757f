# Girder
A library for C programs that finds the worst bending and shear that trucks cause along a continuous bridge beam. It solves the beam once, draws each station's influence lines, and moves every vehicle over them in both directions. For each station you get the lowest and highest moment and shear, each with the vehicle, direction and position that cause it. One gap in each vehicle may vary, and you then get its worst length too. Any vehicle may be marked to leave out the axles that relieve.

## Using it
Put this in example.c. It's a truck on two 30 m spans, in kN and meters, though any one system of units will do.
```c
#include <stdio.h>
#include "girder.h"

int main(void) {
  girder_Span spans[] = {{.length = 30, .stiffness = 8e6}, {.length = 30, .stiffness = 8e6}};
  girder_Support supports[] = {girder_Support_pinned, girder_Support_pinned, girder_Support_pinned};
  girder_Bridge bridge = {.spans = {spans, 2}, .supports = {supports, 3}};

  double weights[] = {35, 145, 145}, spacings[] = {4.3, 4.3};
  girder_Vehicle truck = {.weights = {weights, 3}, .spacings = {spacings, 2}, .spread_load = 9.3};
  girder_Traffic traffic = {.vehicles = {&truck, 1}, .step_length = 0.05};

  girder_Station stations[] = {{.span = 0, .fraction = 0.4}, {.span = 0, .fraction = 1}};
  girder_Range moments[2], shears[2];
  girder_NothingOrProblem outcome = girder_envelope(&bridge, &traffic, (girder_StationSlice){stations, 2},
    (girder_MutableRangeSlice){moments, 2}, (girder_MutableRangeSlice){shears, 2});
  if (outcome.kind == girder_NothingOrProblem_failed) return 1;  // girder_describe says why.

  girder_Loading pier = moments[1].minimum;
  printf("%.0f kN m over the pier, at step %d\n", pier.value, (int)pier.cause.step);
}
```
```sh
stet release girder.stet --lib c -o out
cc -O2 -iquote out example.c out/libgirder.a -pthread -o example
./example
```
It prints `-1948 kN m over the pier, at step 973`. hosts/c/rate.c is a fuller caller, whose table is in rate.expected beside it.

| Function | What it does |
|-|-|
| `girder_envelope` | Fills your arrays with the extremes at each station |
| `girder_replay` | Gives the effect of one cause, at any station |
| `girder_influence_line` | Gives the effect of a unit load at positions that you choose |
| `girder_describe` | Puts a refusal into words, which you free with `girder_drop_Text` |

out/girder.h explains each field. No call keeps any state, so threads may share out the stations. `girder_envelope` recurses, at most 64 deep, and the build advises leaving it a little over 1 MiB of stack.

- **Supports** are free, pinned or fixed. A free one is an overhang's tip, or a change of section between two piers.
- **Signs.** Weights push down, and a sagging moment is positive. Shear is positive at the left end of a simple span.
- **Steps.** At step k, the front axle is `k * step_length` past the end where the vehicle entered. Each axle is also tried right on the station, right on each free tip and just off it, which count as further steps. Just off means 1e-11 of the bridge's length beyond the tip, where that axle adds nothing. A rounded peak, such as the moment over a pier, may still fall between steps, so keep the step small beside your shortest span. Short steps usually cost little, but where the worst effect is level, as under a tandem at the middle of a simple span, every step of that stretch is tried. That takes about 0.25 s for a million steps.
- **Very long vehicles.** When an axle is placed, as on a station or a tip, the others are measured from it. So no spacing elsewhere in the vehicle, however long, moves an axle that's on the bridge. At a whole step, rounding can move any axle by about 1e-15 of the vehicle's length. Up to 1,000 times the bridge's length, that's too little to matter. Beyond that, a whole step may take an axle that belongs right on the station or a tip as beside it. From about 1e15 times, it may take axles that are a bridge's length apart as one, and so make an extreme too severe.
- **Factors** are yours to apply. A result gives the axles' and the spread load's parts, but the cause is chosen by their plain sum. So if you factor the two differently, as for impact, scale the weights before the call.

On one core, with 20 vehicles, 5 cm steps and 11 stations in each span, 5 spans take about 0.1 s, 20 take 0.6 s and 100 take 5 s. One train of 200 axles on those 5 spans takes about 3 s, or 50 ms a station. About 8 ms of that is for putting its axles on the station, and each free tip adds twice as much. The time grows as the square of the number of axles. hosts/c/timing.c measures these.

### A gap that varies
Set `varying_gap` to the gap's number, counting from 1 at the front, and `longest_gap` to its longest length. Its spacing is its shortest. Both fields have to be 0 in a vehicle that has no such gap. An initializer or `calloc` sees to that, but a vehicle that's filled in field by field has to set them.
```c
// A design truck, whose rear gap is from 4.3 to 9.
girder_Vehicle truck = {
  .weights = {(double[]){35, 145, 145}, 3}, .spacings = {(double[]){4.3, 4.3}, 2},
  .spread_load = 9.3, .varying_gap = 2, .longest_gap = 9};

// Two trucks at 90 %, at least 15 apart. INFINITY is in math.h.
girder_Vehicle two_trucks = {
  .weights = {(double[]){31.5, 130.5, 130.5, 31.5, 130.5, 130.5}, 6},
  .spacings = {(double[]){4.3, 4.3, 15, 4.3, 4.3}, 5},
  .spread_load = 8.37, .varying_gap = 3, .longest_gap = INFINITY};
```
The gap is tried at its shortest, at each step length more and at its longest, up to the first length that's longer than the bridge. At each, the vehicle is tried as a fixed one is. The gap is also stretched, where its range allows, to put an axle of one part on a free tip and an axle of the other on the station or the other tip. Either axle, or both, may also be just off its tip. A rounded peak may fall between lengths, as it may between steps.

On spans of 28, 35, 42, 34 and 41, with 11 stations in each and steps of 0.05, those two vehicles together take about 0.08 s. On 20 spans they take 0.5 s, and on 100 they take 4.5 s. A gap that goes to infinity makes a vehicle 10 to 20 times as slow as a fixed one, so the train of 200 axles would take about 20 s.

### Leaving out the axles that relieve
Set `omits_relieving_axles` to mark a vehicle. Each one in a job is marked or not by itself, and a marked one may have a gap that varies. An initializer or `calloc` leaves a vehicle unmarked, but one that's filled in field by field has to set this field too.
```c
girder_Vehicle six_axles = {
  .weights = {(double[]){60, 100, 100, 110, 110, 110}, 6},
  .spacings = {(double[]){4.5, 1.4, 7, 1.4, 1.4}, 5},
  .omits_relieving_axles = true};
```
On spans of 24, 32 and 24, its highest moment at 0.1 of the middle span is 368, where it's 159 unmarked.

An axle relieves if its own effect is below 0 when the highest is wanted, or above 0 when the lowest is. It then adds nothing to `from_axles`, and the other axles stay where they are. One that's right on the station is first put on the side that makes the shear worse. The spread load's part doesn't change.

**A replay** of a marked vehicle leaves out the axles that relieve at the station, and for the effect and the sense, that you pass to that replay. The cause only says where the vehicle stood. So an extreme's own station, effect and sense give it again exactly, but **a replay for another effect may count different axles.** To count them all, replay the same cause with the vehicle unmarked.

Take a span of 10 with an overhang of 3 at each end, and axles of 20, 100 and 20 that are 7 apart. With the middle one at midspan, a replay there gives:

| | Highest moment | Lowest moment | Highest shear | Lowest shear |
|-|-:|-:|-:|-:|
| Marked | 250 | -40 | 54 | -54 |
| Unmarked | 210 | 210 | 50 | -50 |

Marking makes the road trucks above about 5 % slower, and the train of 200 axles about 50 %.

### Where the vehicle stood
A cause has a `vehicle`, `is_backward` and a `step`. If the step is `girder_placed_step`, which is -1, then axle number `axle` is right at `position`. Axles count from 1 at the front, and a position is measured from the bridge's left end. With any other step those two fields are ignored, so you needn't set them. `gap_length` is the length of the vehicle's varying gap, and is ignored if it has none. A cause that you build may have any length that's in range, and may place an axle anywhere on the bridge, or up to a billionth of the bridge's length off either end. An axle counts as on the bridge if it's within 1e-12 of that length from an end. Every axle stays where it is if you replay the cause at another station or for the other effect.

**A cause's axle is just off a tip** if its step is `girder_placed_step` and its `position` is below 0 or above the bridge's length. It's then 1e-11 of that length out. Your figure for the length may differ from the library's by a rounding, so test for `position < 0 || position > length * (1 + 1e-12)`. If a gap was stretched, an axle behind the gap may be just off a tip as well, or instead. `position_of`, below, then has that one 1e-11 of the length out.

These give each axle's position from any cause that replays, to within rounding. An axle beyond an infinite gap is at plus or minus infinity. They're in hosts/c/positions.h, which rate.c uses.
```c
// Returns how far axle `to` is behind axle `from`, which is negative if it's ahead. Only the gaps
// between the two are added, since a long one elsewhere would swamp them.
static inline double distance_behind(int64_t from, int64_t to, girder_Cause cause, const girder_Traffic *traffic) {
  if (to < from) return -distance_behind(to, from, cause, traffic);

  const girder_Vehicle *vehicle = &traffic->vehicles.data[cause.vehicle];
  double distance = 0;
  for (int64_t gap = from; gap < to; gap++) {
    distance += gap == vehicle->varying_gap ? cause.gap_length : vehicle->spacings.data[gap - 1];
  }
  return distance;
}

// Returns how far an axle is behind the front one.
static inline double offset_of(int64_t axle, girder_Cause cause, const girder_Traffic *traffic) {
  return distance_behind(1, axle, cause, traffic);
}

// Returns how far the front axle is past the end where its vehicle entered.
static inline double front_of(girder_Cause cause, const girder_Traffic *traffic, double bridge_length) {
  if (cause.step != girder_placed_step) return cause.step * traffic->step_length;

  double placed = cause.is_backward ? bridge_length - cause.position : cause.position;
  return placed + offset_of(cause.axle, cause, traffic);
}

// Returns an axle's position, from the bridge's left end.
static inline double position_of(int64_t axle, girder_Cause cause, const girder_Traffic *traffic, double bridge_length) {
  if (cause.step == girder_placed_step) {
    double behind = distance_behind(cause.axle, axle, cause, traffic);
    return cause.is_backward ? cause.position + behind : cause.position - behind;
  }

  double traveled = front_of(cause, traffic, bridge_length) - offset_of(axle, cause, traffic);
  return cause.is_backward ? bridge_length - traveled : traveled;
}
```

## What's proved
These hold in floating point, for every input. Most of the claims are on the exports in girder.stet and in proved.stet, and src/refusals.stet and src/steps.stet define their terms.

**Refusals**
- Input within the limits in NOTES.md is accepted, even with no stations. The one exception is that a beam with a free joint between two supports may be refused as nearly hinged.
- Input outside those limits is refused, and so is a beam that has no fixed support and fewer than two pinned ones. A refused call leaves the output arrays as they were.
- A refusal's `kind` names a fault that the input has, and its index is the first item that has it. For a near hinge, it's only proved to name a stretch between supports that has a free joint. The words from `girder_describe` aren't proved.
- The three calls that calculate come to an end, and no check inside them fails. That leaves out running out of memory or stack.

**Extremes**
- Replaying an extreme's cause succeeds, and gives that extreme bit for bit. A cause whose gap is out of range is refused, so an extreme's is in range.
- Every step of every vehicle can be replayed, in both directions, from its entry until its last axle is past the far end. None is worse than the extreme, although the search passes over most of them.
- Every position with an axle on the station, or on or just off a free tip, can be replayed too, and none is worse than the extreme. An axle that's just off a tip adds nothing.
- If a gap varies, both of those hold at each length that's tried. Nor is the effect worse when the gap is stretched, within its range, to put one axle on or just off a free tip, and another on the station, or on or just off the other tip. If the two fit on the bridge, the rear one is then in its place to within 1e-13 of the bridge's length.
- A cause can be replayed at any other length in range too, at each step up to 1e12 until the vehicle has left.
- A placed axle is exactly at its cause's position, however long the vehicle is. Where each other axle stands then depends only on the gaps between the two. With any varying gap at its shortest, each spacing adds its length to the distance from the placed axle, to within 1e-14 of that distance plus 1e-49.
- A cause may place any of its vehicle's axles on the bridge, or up to a billionth of the bridge's length off either end. One that places an axle which doesn't exist, or one further out, is refused.
- A cause's effect is each of that vehicle's weights times the influence line where the axle stands, plus its spread load times the area found for the line. If the vehicle is marked, just the axles that relieve are left out of that.
- Each joint is its span's length past the one before, to within 1e-14 of the distance so far plus 1e-49. At a whole step, with any varying gap at its shortest, each axle is as closely its spacing behind the one before.
- Adding vehicles, anywhere in the list, never narrows a range. Nor does letting gaps vary, compared with fixing them at their shortest, or marking vehicles. Every range includes 0.
- In an extreme or any replay, the axles' part of a marked vehicle is never below 0 for a highest, or above 0 for a lowest.
- The spread load's part never has the helpful sign, so it never makes an extreme milder than its axles alone.

**Where the proofs stop**
- An extreme is the worst of the positions and gap lengths that are tried. One in between may be worse.
- The proofs take the influence line and its area from the code, so they'd hold of wrong ones too. That results agree with beam theory is only tested.
- They take the bridge's length to be the library's own sum of the spans. That may differ from yours by a rounding.
- They allow rounding to pile up along a long row of spans or axles.
- If a gap varies, they allow extra lengths to be tried, and the limit on steps is for whichever length the code takes as the longest.
- They count a NaN as no worse than anything.

## What's only tested
- **The influence lines.** They're compared with textbook cases and a separate stiffness-method model. Against exact arithmetic, they're within 1e-10 of their scale when lengths and stiffnesses vary a thousandfold, and within 1e-6 when they vary by 1e8 and 1e27.
- **Where the spread load lies.** Its effect is compared with the model's harmful area, to 1e-10 of the line's whole area plus 1e-8.
- **Which side of a station or a tip an axle is on.** Jobs in decimal sizes, such as 24.37, 4.3 and 0.1, are compared at every step with the model in whole millimeters. That includes causes that place an axle, and the extreme has to be the worst of just the steps and placings. A placed axle is also tried on and just beyond each end, and in vehicles up to about 1e27 times their bridge, whose other axles have to be where they'd be without the long spacings. Axles' distances are compared with exact sums of the spacings, and stations and tips with exact sums of thousands of spans.
- **A varying gap's other lengths.** That a cause's axles are where a fixed vehicle of that length would have them is compared with the model in whole millimeters, and with that fixed vehicle. The extreme has to be the model's worst of just the lengths and stretches that are tried. The limit on steps is tried on each side of its edge.
- **A marked vehicle against the model.** Its steps, placings and extremes are compared with the model in whole millimeters too. A marked vehicle also has to give exactly the worst of all the subsets of its axles.
- **That a job with no marked vehicle gets the causes that it used to.** hosts/c/rate.expected holds one job's table from before vehicles could be marked.
- **Which beams count as nearly hinged.** That's compared with exact arithmetic, and no generated beam whose stiffnesses are within a billionfold is refused as one.
- **The code above for an axle's position.** It's compared with where a replay has each axle, for drawn causes with long spacings and endless gaps.
- The words of each refusal, which cause wins a tie, that no result is infinite or NaN, and calls from C, also on several threads at once.

## What's checked at run time
A number that's no member of its enum is caught on the way in, and so is an output array that overlaps another argument. Either of those, or a lack of memory or of stack for the recursion, aborts the process, unless the call is inside `girder_TRY`.

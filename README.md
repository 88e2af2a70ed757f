# Girder
Girder is a library for C programs that finds the worst bending and shear that trucks cause along a continuous bridge beam. You give it the spans, the vehicles and the stations that you want to check. It moves each vehicle across in both directions, and gives you the lowest and highest moment and shear at each station. Each of those extremes comes with its cause, which says which vehicle made it and where that vehicle stood. Safety factors and reports are left to you.

## Getting the extremes
This program puts a truck on two 30 m spans. It uses kN and meters, but any one system of units will do. Save it as example.c in this folder.
```c
#include <stdio.h>
#include "girder.h"

int main(void) {
  girder_Span spans[] = {{.length = 30, .stiffness = 8e6}, {.length = 30, .stiffness = 8e6}};
  girder_Support supports[] = {girder_Support_pinned, girder_Support_pinned, girder_Support_pinned};
  girder_Bridge bridge = {.spans = {spans, 2}, .supports = {supports, 3}};

  double weights[] = {35, 145, 145}, spacings[] = {4.3, 4.3};
  girder_Vehicle truck = {.weights = {weights, 3}, .spacings = {spacings, 2}, .spread_load = 9.3};
  girder_Traffic traffic = {.vehicles = {&truck, 1}, .step_length = 0.05};

  girder_Station stations[] = {{.span = 0, .fraction = 0.4}, {.span = 0, .fraction = 1}};
  girder_Range moments[2], shears[2];
  girder_NothingOrProblem outcome = girder_envelope(&bridge, &traffic, (girder_StationSlice){stations, 2},
    (girder_MutableRangeSlice){moments, 2}, (girder_MutableRangeSlice){shears, 2});
  if (outcome.kind == girder_NothingOrProblem_failed) return 1;  // girder_describe says why.

  girder_Loading pier = moments[1].minimum;
  printf("%.0f kN m over the pier, at step %d\n", pier.value, (int)pier.cause.step);
}
```
Then build the library and run the program.
```sh
stet release girder.stet --lib c -o out
cc -O2 -iquote out example.c out/libgirder.a -pthread -o example
./example
```
It prints `-1948 kN m over the pier, at step 973`. The header out/girder.h explains each field, and hosts/c/rate.c is a fuller caller.

- **A support** is free, pinned or fixed. A free one is the tip of an overhang, or a change of section between two piers.
- **A station** is inside its span, so fraction 1 of one span and fraction 0 of the next are the two sides of a pier.
- **Weights push down.** A sagging moment is positive, and so is the shear at the left end of a simple span.
- **A vehicle** crosses alone, with its own spread load, which may be 0. Build it with an initializer or `calloc`, because the fields that you don't use have to be 0.
- **The positions that are tried** are each whole step, and each one that puts an axle on a *sharp peak*. The sharp peaks are right on the station, right on each free tip, and just off each free tip, which means 1e-11 of the bridge's length beyond it. A rounded peak, such as the moment over a pier, may fall between steps, so keep the step small beside your shortest span.
- **A result** gives the axles' part and the spread load's part, but its cause is chosen by their plain sum. If you factor the two differently, as for impact, scale the weights before the call.

`girder_influence_line` gives the effect at a station of a unit load at positions that you choose. If any call is refused, `girder_describe` puts the reason into words, which you free with `girder_drop_Text`.

### Varying a gap
One gap in each vehicle may vary. Set `varying_gap` to its number, counting from 1 at the front, and `longest_gap` to its longest length, which may be `INFINITY`. Its spacing is its shortest length. To let the truck's rear gap grow to 25 m, add these lines before the call.
```c
truck.varying_gap = 2;
truck.longest_gap = 25;
```
The program then prints `-1977 kN m over the pier, at step 925`.

The gap is tried at its shortest, at each step length more and at its longest, up to the first length that's longer than the bridge. Where its range allows, it's also stretched so that an axle ahead of it and one behind it are both on sharp peaks. A rounded peak may fall between lengths too. Since the lengths depend on the step, halving the step may narrow a range slightly.

### Marking a vehicle
An axle relieves if its own effect is below 0 when the highest is wanted, or above 0 when the lowest is. To leave such axles out, mark their vehicle before the call.
```c
truck.omits_relieving_axles = true;
```
Those axles then add nothing, and the others stay where they are. The spread load's part doesn't change. Each vehicle is marked or not by itself, and a marked one may have a gap that varies.

### Reading a cause
A cause's `vehicle` is an index into your list, and `is_backward` is true if that vehicle entered at the right end. If the vehicle has a varying gap, `gap_length` is its length. The cause says where the vehicle stood in one of two ways.

- If `step` is 0 or more, the front axle is `step * step_length` past the end where it entered, and `axle` and `position` are ignored.
- If `step` is `girder_placed_step`, axle number `axle` is right at `position`. Axles count from 1 at the front, and positions are measured from the bridge's left end.

`position_of`, in hosts/c/positions.h, gives any axle's position from either kind, to within rounding. Copy that file beside example.c and include it. Then add these lines at the end of `main`, where 60 is the bridge's length.
```c
for (int axle = 1; axle <= 3; axle++) {
  printf("axle %d is at %.2f\n", axle, position_of(axle, pier.cause, &traffic, 60));
}
```
With the varying gap above, the last line is `axle 3 is at 17.30`. An axle beyond an infinite gap is at plus or minus infinity. Your figure for the length may differ from the library's by a rounding, so to tell whether an axle is off the bridge, as one just off a tip is, test for `position < -1e-12 * length || position > length * (1 + 1e-12)`.

`girder_replay` gives the effect of a cause at any station, for either effect and either end of the range. Every axle stays where the cause puts it. **A marked vehicle's replay leaves out the axles that relieve what you ask that replay about,** so it may count different axles than the extreme did. To count them all, replay the cause with the vehicle unmarked.

You may also build a cause yourself. Its gap may have any length that's in range. It may name any step until the vehicle has left, or place any axle on the bridge or up to a billionth of the bridge's length off either end.

### Limits
- The beam has no hinges, and its supports don't settle or spring. It needs a fixed support or two pinned ones. A span that's so short and limp that the beam is nearly hinged there is refused.
- There has to be at least one span and one vehicle, with one more support than spans and one more weight than spacings. A station names a span, counting from 0, and a fraction from 0 to 1. Each output array has an item for each station or position.
- Span lengths, stiffnesses and the step length are from 1e-30 to 1e30. Loads and spacings are from 0 to 1e30. A varying gap has to exist, and its longest length is from its spacing to 1e30, or infinity.
- A span is at least a billionth of the bridge's length. A crossing takes at most a billion steps, with its gap at the longest length that's tried.
- An axle within 1e-12 of the bridge's length from a station or an end counts as right on it. On a station, it's put on the side that makes the shear worse. On an end, it's on the bridge.
- Whole steps round by about 1e-15 of the vehicle's length. In a vehicle over 1,000 times as long as its bridge, a step may therefore put an axle beside a station or a tip that it belongs on. From about 1e15 times, it may merge two axles and make an extreme too severe.
- The time grows as the square of a vehicle's axles, and an endless gap makes a vehicle many times slower. Short steps cost little, except where the worst effect is level along a stretch. hosts/c/timing.c times some sample jobs.
- No call keeps any state, so threads may share out the stations. `girder_envelope` recurses, and should be left a little over 1 MiB of stack.
- The process aborts if you pass a number that's no member of its enum or an output array that overlaps another argument, or if memory or stack runs out. To carry on instead, make the call inside `girder_TRY`.

## What's proved
These hold in floating point, for every input. The claims are in proved.stet and on the exports in girder.stet, and src/refusals.stet and src/steps.stet define their terms.

**Refusals**
- Input within the limits is accepted, unless the beam has a free joint between two supports and is refused as nearly hinged. Input outside them is refused, and so is an unstable beam.
- A refused call leaves your arrays as they were. Its `kind` names a fault that the input has, and its index is the first item with that fault. For a near hinge, it's only proved to name a stretch between supports that has a free joint.
- The three calls that calculate come to an end, and no check inside them fails, unless memory or stack runs out.

**Extremes**
- Replaying an extreme's cause succeeds, and gives that extreme bit for bit.
- None of the positions and gap lengths that are described above as tried is worse than the extreme, although the search passes over most of them.
- Adding a vehicle, letting a gap vary or marking a vehicle never narrows a range. Every range includes 0.
- The spread load's part never relieves, so it never makes an extreme milder than its axles alone.

**Causes**
- A cause that you build as described above can be replayed, at any step up to 1e12. One is refused if its gap is out of range, or if it places an axle that doesn't exist or is too far off the bridge.
- A cause's effect is each weight times the influence line where its axle stands, plus the spread load times the area found for the line. If the vehicle is marked, just the axles that relieve are left out, so the axles' part never relieves. An axle that's just off a tip adds nothing.
- A placed axle is exactly at its position, however long the vehicle is, and where another axle stands depends only on the gaps between the two. If a gap is stretched between two axles that fit on the bridge, the rear one is on its peak to within 1e-13 of the bridge's length.
- Each span adds its length to the bridge. With any varying gap at its shortest, each spacing adds its length to the distance from the front axle or the placed one. Both hold to within 1e-14 of the distance so far, plus 1e-49.

### Where the proofs stop
- They say nothing of a position or a length between those that are tried.
- They take the influence line and its area from the code, so they'd hold of wrong ones too.
- They take the bridge's length to be the library's own sum of the spans, and they allow rounding to pile up along a long row of spans or axles.
- If a gap varies, they allow extra lengths to be tried, and the limit on steps is for whichever length the code takes as the longest.
- They count a NaN as no worse than anything.

### What's only tested
- **The influence lines agree with beam theory.** They're compared with textbook cases and a separate stiffness-method model. Against exact arithmetic, they're within 1e-10 of their scale when lengths and stiffnesses vary a thousandfold, and within 1e-6 when lengths vary by 1e8 and stiffnesses by 1e27.
- **The spread load covers just the harmful parts of the line.** Its effect is compared with the model's.
- **Rounding puts no axle on the wrong side of a station or a tip.** Jobs in decimal sizes are compared with a model that works in whole millimeters, and so are very long vehicles with an axle placed. Long rows of spans and spacings are compared with exact sums.
- **An extreme is the worst of just the positions that are tried,** and a varying gap at any length puts the axles where a fixed one would. Both are compared with that model, for marked and unmarked vehicles.
- **Only a beam that really is nearly hinged is refused as one.** That's compared with exact arithmetic, and no generated beam whose stiffnesses are within a billionfold is refused.
- **`position_of` agrees with the replay,** for drawn causes that include long spacings and endless gaps.
- The tests also cover the words of each refusal, which cause wins a tie, that no result is infinite or NaN, the C code on this page, and calls from C on several threads at once.

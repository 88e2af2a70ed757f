# Girder
A library for C programs that finds the worst bending and shear that trucks cause along a continuous bridge beam. It solves the beam once, draws each station's influence lines, and moves every vehicle over them in both directions. For each station you get the lowest and highest moment and shear, each with the vehicle, direction and step that cause it.

## Using it
Put this in example.c. It's a truck on two 30 m spans, in kN and meters, though any one system of units will do.
```c
#include <stdio.h>
#include "girder.h"

int main(void) {
  girder_Span spans[] = {{.length = 30, .stiffness = 8e6}, {.length = 30, .stiffness = 8e6}};
  girder_Support supports[] = {girder_Support_pinned, girder_Support_pinned, girder_Support_pinned};
  girder_Bridge bridge = {.spans = {spans, 2}, .supports = {supports, 3}};

  double weights[] = {35, 145, 145}, spacings[] = {4.3, 4.3};
  girder_Vehicle truck = {.weights = {weights, 3}, .spacings = {spacings, 2}, .spread_load = 9.3};
  girder_Traffic traffic = {.vehicles = {&truck, 1}, .step_length = 0.05};

  girder_Station stations[] = {{.span = 0, .fraction = 0.4}, {.span = 0, .fraction = 1}};
  girder_Range moments[2], shears[2];
  girder_NothingOrProblem outcome = girder_envelope(&bridge, &traffic, (girder_StationSlice){stations, 2},
    (girder_MutableRangeSlice){moments, 2}, (girder_MutableRangeSlice){shears, 2});
  if (outcome.kind == girder_NothingOrProblem_failed) return 1;  // girder_describe says why.

  girder_Loading pier = moments[1].minimum;
  printf("%.0f kN m over the pier, at step %d\n", pier.value, (int)pier.cause.step);
}
```
```sh
stet release girder.stet --lib c -o out
cc -O2 -iquote out example.c out/libgirder.a -pthread -o example
./example
```
It prints `-1948 kN m over the pier, at step 973`. hosts/c/rate.c is a fuller caller, whose table is in rate.expected beside it.

| Function | What it does |
|-|-|
| `girder_envelope` | Fills your arrays with the extremes at each station |
| `girder_replay` | Gives the effect of one vehicle, direction and step |
| `girder_influence_line` | Gives the effect of a unit load at positions that you choose |
| `girder_describe` | Puts a refusal into words, which you free with `girder_drop_Text` |

out/girder.h explains each field. No call keeps any state, so threads may share out the stations. `girder_envelope` recurses, at most 31 deep, and the build advises leaving it a little over 1 MiB of stack.

- **Supports** are free, pinned or fixed. A free one is an overhang's tip, or a change of section between two piers.
- **Signs.** Weights push down, and a sagging moment is positive. Shear is positive at the left end of a simple span.
- **Steps.** At step k, the front axle is `k * step_length` past the end where the vehicle entered. A peak between two steps is missed, so keep the step small beside your shortest span. Short steps cost little.
- **Factors** are yours to apply. A result gives the axles' and the spread load's parts, but the cause is chosen by their plain sum. So if you factor the two differently, as for impact, scale the weights before the call.

On one core, with 20 vehicles, 5 cm steps and 11 stations in each span, 5 spans take about 0.1 s, 20 take 0.6 s and 100 take 5 s. hosts/c/timing.c measures that.

## What's proved
These hold in floating point, for every call that returns. The laws are in proved.stet.
- Replaying an extreme's cause succeeds, and gives that extreme bit for bit.
- No vehicle, direction or step that `girder_replay` accepts is worse than the extreme, although the search passes over most steps.
- Adding vehicles, anywhere in the list, never narrows a range.
- The spread load never makes an extreme milder than its axles alone.
- A beam that has no fixed support and fewer than two pinned ones is refused. A refused call leaves the output arrays as they were.

## What's only tested
- That the numbers are right. The influence lines, the axles' positions and the places where the spread load lies are compared with textbook cases and a separate stiffness-method model. The proofs above would hold of a wrong influence line too.
- That the steps carry a vehicle all the way across, and that good input is accepted.
- Accuracy. Against exact arithmetic, influence lines are within 1e-10 of their scale when lengths and stiffnesses vary a thousandfold, and within 1e-6 when they vary by 1e8 and 1e27.
- That no result is infinite or NaN, and that no call panics.

Indexes are checked as the library runs. A failed check, a lack of memory or a number that's no member of its enum aborts the process, unless the call is inside `girder_TRY`.

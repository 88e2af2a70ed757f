// Prints the worst bending and shear along a three-span bridge, in kN and meters.
#include <inttypes.h>
#include <math.h>
#include <stdio.h>

#include "girder.h"
#include "positions.h"

enum { SPANS = 3, VEHICLES = 4, DIVISIONS = 5, STATIONS = SPANS * (DIVISIONS + 1) };

static const girder_Span spans[SPANS] = {
  {.length = 24, .stiffness = 8.0e6},
  {.length = 32, .stiffness = 9.5e6},
  {.length = 24, .stiffness = 8.0e6},
};
static const girder_Support supports[SPANS + 1] = {
  girder_Support_pinned, girder_Support_pinned, girder_Support_pinned, girder_Support_pinned,
};

static const char *const names[VEHICLES] = {"truck", "tandem", "permit", "pair"};
static const girder_Vehicle vehicles[VEHICLES] = {
  {.weights = {(double[]){35, 145, 145}, 3}, .spacings = {(double[]){4.3, 4.3}, 2}, .spread_load = 9.3},
  {.weights = {(double[]){110, 110}, 2}, .spacings = {(double[]){1.2}, 1}, .spread_load = 9.3},
  {.weights = {(double[]){60, 100, 100, 110, 110, 110}, 6},
   .spacings = {(double[]){4.5, 1.4, 7, 1.4, 1.4}, 5},
   .spread_load = 0},
  // Two trucks at 90 %, at least 15 m apart.
  {.weights = {(double[]){31.5, 130.5, 130.5, 31.5, 130.5, 130.5}, 6},
   .spacings = {(double[]){4.3, 4.3, 15, 4.3, 4.3}, 5},
   .spread_load = 8.37, .varying_gap = 3, .longest_gap = INFINITY},
};

static const girder_Bridge bridge = {.spans = {spans, SPANS}, .supports = {supports, SPANS + 1}};
static const girder_Traffic traffic = {.vehicles = {vehicles, VEHICLES}, .step_length = 0.05};

static double bridge_length(void) {
  double length = 0;
  for (int i = 0; i < SPANS; i++) length += spans[i].length;
  return length;
}

static void print_loading(girder_Loading loading) {
  printf("  %8.1f %-6s %s %6.2f", loading.value, names[loading.cause.vehicle],
         loading.cause.is_backward ? "<-" : "->", front_of(loading.cause, &traffic, bridge_length()));
  if (vehicles[loading.cause.vehicle].varying_gap) printf(" %6.2f", loading.cause.gap_length);
  else printf(" %6s", "-");
}

static void print_table(const char *title, const girder_Station *stations, const girder_Range *ranges) {
  printf("%s\nspan   at   minimum cause      front    gap   maximum cause      front    gap\n", title);
  for (int i = 0; i < STATIONS; i++) {
    printf("%4" PRId64 " %4.1f", stations[i].span, stations[i].fraction);
    print_loading(ranges[i].minimum);
    print_loading(ranges[i].maximum);
    putchar('\n');
  }
}

int main(void) {
  girder_Station stations[STATIONS];
  for (int i = 0; i < STATIONS; i++) {
    stations[i].span = i / (DIVISIONS + 1);
    stations[i].fraction = (double)(i % (DIVISIONS + 1)) / DIVISIONS;
  }

  girder_Range moments[STATIONS], shears[STATIONS];
  girder_NothingOrProblem outcome = girder_envelope(
    &bridge, &traffic, (girder_StationSlice){stations, STATIONS},
    (girder_MutableRangeSlice){moments, STATIONS}, (girder_MutableRangeSlice){shears, STATIONS});

  if (outcome.kind == girder_NothingOrProblem_failed) {
    girder_Text reason = girder_describe(&outcome.failed);
    fprintf(stderr, "Refused: %.*s\n", (int)reason.size, reason.data);
    girder_drop_Text(&reason);
    return 1;
  }

  print_table("Bending moment (kN m)", stations, moments);
  putchar('\n');
  print_table("Shear (kN)", stations, shears);
}

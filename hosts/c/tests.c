// Tests the library as a C program sees it.
#include <math.h>
#include <pthread.h>
#include <stdio.h>
#include <stdlib.h>
#include <string.h>

#include "girder.h"
#include "positions.h"

#define COUNT(array) (sizeof(array) / sizeof *(array))
#define EXPECT(condition) expect(condition, #condition, __LINE__)

static void expect(bool is_true, const char *what, int line) {
  if (is_true) return;
  fprintf(stderr, "tests.c:%d: failed: %s\n", line, what);
  exit(1);
}

static bool is_near(double a, double b) { return fabs(a - b) <= 1e-9 * (1 + fabs(b)); }

static bool is_ok(girder_NothingOrProblem outcome) {
  return outcome.kind == girder_NothingOrProblem_ok;
}

static const girder_Span spans[] = {{.length = 32, .stiffness = 1}, {.length = 32, .stiffness = 1}};
static const girder_Support pins[] = {girder_Support_pinned, girder_Support_pinned, girder_Support_pinned};
static const girder_Bridge two_spans = {.spans = {spans, 2}, .supports = {pins, 3}};
static const girder_Station pier = {.span = 0, .fraction = 1};

static void test_influence_line(void) {
  double positions[] = {-1, 16, 32, 48}, ordinates[4];
  EXPECT(is_ok(girder_influence_line(&two_spans, &pier, girder_Effect_moment,
                                     (girder_F64Slice){positions, COUNT(positions)},
                                     (girder_MutableF64Slice){ordinates, COUNT(ordinates)})));
  EXPECT(ordinates[0] == 0 && is_near(ordinates[1], -3));
  EXPECT(is_near(ordinates[2], 0) && is_near(ordinates[3], -3));
}

static const girder_Vehicle vehicles[] = {
  {.weights = {(double[]){100}, 1}, .spacings = {NULL, 0}, .spread_load = 1},
  {.weights = {(double[]){35, 145, 145}, 3}, .spacings = {(double[]){4.3, 4.3}, 2}, .spread_load = 9.3},
};
static const girder_Traffic traffic = {.vehicles = {vehicles, 2}, .step_length = 0.1};

enum { STATIONS = 4 };
static const girder_Station stations[STATIONS] = {{0, 0}, {0, 0.4}, {0, 1}, {1, 0.25}};

typedef struct { girder_Range moments[STATIONS], shears[STATIONS]; } Results;

// Returns bytes that aren't a valid result, as those from malloc might not be.
static Results garbage(void) {
  Results results;
  memset(&results, 0xA5, sizeof results);
  return results;
}

static bool is_untouched(const Results *results) {
  for (size_t i = 0; i < sizeof *results; i++) {
    if (((const unsigned char *)results)[i] != 0xA5) return false;
  }
  return true;
}

static girder_NothingOrProblem run(const girder_Bridge *bridge, Results *results) {
  return girder_envelope(bridge, &traffic, (girder_StationSlice){stations, STATIONS},
                         (girder_MutableRangeSlice){results->moments, STATIONS},
                         (girder_MutableRangeSlice){results->shears, STATIONS});
}

static void expect_reproduced(int i, girder_Effect effect, girder_Sense sense, girder_Loading extreme) {
  girder_LoadingOrProblem again = girder_replay(&two_spans, &traffic, &stations[i], effect, sense, &extreme.cause);
  EXPECT(again.kind == girder_LoadingOrProblem_ok && again.ok.value == extreme.value);
}

static void *test_envelope(void *unused) {
  Results results = garbage();
  EXPECT(is_ok(run(&two_spans, &results)));
  EXPECT(is_near(results.moments[2].minimum.from_spread, -9.3 * 32 * 32 / 8));
  EXPECT(is_near(results.shears[0].maximum.from_spread, 9.3 * 32 * 7 / 16));

  for (int i = 0; i < STATIONS; i++) {
    expect_reproduced(i, girder_Effect_moment, girder_Sense_minimum, results.moments[i].minimum);
    expect_reproduced(i, girder_Effect_moment, girder_Sense_maximum, results.moments[i].maximum);
    expect_reproduced(i, girder_Effect_shear, girder_Sense_minimum, results.shears[i].minimum);
    expect_reproduced(i, girder_Effect_shear, girder_Sense_maximum, results.shears[i].maximum);
  }
  return unused;
}

// A cause of just a vehicle, a direction and a step means that step, whatever else its memory holds.
static void test_step_cause(void) {
  girder_Cause named = {.vehicle = 0, .is_backward = false, .step = 160};
  girder_Cause assigned = garbage().moments[0].minimum.cause;
  assigned.vehicle = 0;
  assigned.is_backward = false;
  assigned.step = 160;

  girder_Cause causes[] = {named, assigned};
  for (size_t i = 0; i < COUNT(causes); i++) {
    girder_LoadingOrProblem found =
      girder_replay(&two_spans, &traffic, &pier, girder_Effect_moment, girder_Sense_minimum, &causes[i]);
    EXPECT(found.kind == girder_LoadingOrProblem_ok && is_near(found.ok.from_axles, -300));
  }
}

// No whole step puts the truck's rear axle on this station, which is 12.34 from the left end.
static void test_placed_cause(void) {
  girder_Station station = {.span = 0, .fraction = 12.34 / 32};
  girder_Range moment, shear;
  EXPECT(is_ok(girder_envelope(&two_spans, &traffic, (girder_StationSlice){&station, 1},
                               (girder_MutableRangeSlice){&moment, 1}, (girder_MutableRangeSlice){&shear, 1})));
  girder_Cause cause = shear.maximum.cause;
  EXPECT(cause.vehicle == 1 && !cause.is_backward && cause.step == girder_placed_step);
  EXPECT(cause.axle == 3 && is_near(cause.position, 12.34));

  girder_LoadingOrProblem again =
    girder_replay(&two_spans, &traffic, &station, girder_Effect_shear, girder_Sense_maximum, &cause);
  EXPECT(again.kind == girder_LoadingOrProblem_ok && again.ok.value == shear.maximum.value);
}

// Loads at the positions that positions.h gives add up to the extreme, whichever kind of cause it has.
static void expect_positions(const girder_Traffic *varying, const girder_Station *station, girder_Loading extreme) {
  girder_F64Slice weights = varying->vehicles.data[extreme.cause.vehicle].weights;
  double effect = 0;
  for (size_t i = 0; i < weights.size; i++) {
    double position = position_of(i + 1, extreme.cause, varying, 64), ordinate;
    EXPECT(is_ok(girder_influence_line(&two_spans, station, girder_Effect_moment, (girder_F64Slice){&position, 1},
                                       (girder_MutableF64Slice){&ordinate, 1})));
    effect += weights.data[i] * ordinate;
  }
  EXPECT(is_near(effect, extreme.from_axles));
}

static void test_varying_gap(void) {
  girder_Vehicle truck = vehicles[1];
  truck.varying_gap = 2;
  truck.longest_gap = INFINITY;
  girder_Traffic varying = {.vehicles = {&truck, 1}, .step_length = 0.7};

  Results results = garbage();
  girder_StationSlice all = {stations, STATIONS};
  girder_MutableRangeSlice moments = {results.moments, STATIONS}, shears = {results.shears, STATIONS};
  EXPECT(is_ok(girder_envelope(&two_spans, &varying, all, moments, shears)));
  EXPECT(results.moments[1].maximum.cause.step == girder_placed_step);
  EXPECT(results.moments[2].minimum.cause.step >= 0 && results.moments[2].minimum.cause.gap_length > 20);
  for (int i = 0; i < STATIONS; i++) {
    expect_positions(&varying, &stations[i], results.moments[i].minimum);
    expect_positions(&varying, &stations[i], results.moments[i].maximum);
  }

  truck.longest_gap = NAN;
  results = garbage();
  girder_NothingOrProblem outcome = girder_envelope(&two_spans, &varying, all, moments, shears);
  EXPECT(!is_ok(outcome) && outcome.failed.kind == girder_Problem_bad_vehicle && is_untouched(&results));
}

// The bridge is 22.6 long.
static const girder_Bridge overhung = {
  .spans = {(girder_Span[]){{1.2, 1}, {20.2, 1}, {1.2, 1}}, 3},
  .supports = {(girder_Support[]){girder_Support_free, girder_Support_pinned, girder_Support_pinned, girder_Support_free}, 4}};

static void test_positions_across_an_endless_gap(bool is_backward, double gap_length) {
  girder_Vehicle pair = {
    .weights = {(double[]){100, 60}, 2}, .spacings = {(double[]){3}, 1}, .varying_gap = 1, .longest_gap = INFINITY};
  girder_Traffic alone = {.vehicles = {&pair, 1}, .step_length = 0.1};
  girder_Cause cause = {
    .is_backward = is_backward, .step = girder_placed_step, .axle = 2, .position = 22, .gap_length = gap_length};

  girder_Station root = {.span = 2, .fraction = 0};
  girder_LoadingOrProblem found = girder_replay(&overhung, &alone, &root, girder_Effect_moment, girder_Sense_minimum, &cause);
  EXPECT(found.kind == girder_LoadingOrProblem_ok && is_near(found.ok.value, -36));
  EXPECT(position_of(2, cause, &alone, 22.6) == 22);
  EXPECT(position_of(1, cause, &alone, 22.6) == (is_backward ? -gap_length : gap_length));
}

static int draw_below(int limit) { return rand() % limit; }

// Most lengths fit on the bridge below. The others are up to about 1e28.
static double draw_length(void) { return draw_below(400) / 100.0 * (draw_below(4) ? 1 : pow(10, draw_below(28))); }

// At a cantilever's root, a unit load's shear says whether it's on the bridge, and its moment says where.
static void expect_where_replayed(const girder_Traffic *one_load, girder_Cause cause, double position, double tolerance) {
  girder_Bridge cantilever = {
    .spans = {&(girder_Span){12.3, 1}, 1}, .supports = {(girder_Support[]){girder_Support_fixed, girder_Support_free}, 2}};
  girder_Station root = {.span = 0, .fraction = 0};
  girder_LoadingOrProblem shear = girder_replay(&cantilever, one_load, &root, girder_Effect_shear, girder_Sense_maximum, &cause);
  girder_LoadingOrProblem moment = girder_replay(&cantilever, one_load, &root, girder_Effect_moment, girder_Sense_maximum, &cause);
  EXPECT(shear.kind == girder_LoadingOrProblem_ok && moment.kind == girder_LoadingOrProblem_ok);
  if (shear.ok.value == 1) EXPECT(fabs(position + moment.ok.value) <= tolerance);
  else EXPECT(position < tolerance || position > 12.3 - tolerance);
}

static void test_positions_of_any_cause(void) {
  enum { AXLES = 6 };
  double weights[AXLES] = {0}, spacings[AXLES - 1], length = 0;
  for (int i = 0; i < AXLES - 1; i++) length += spacings[i] = draw_length();
  girder_Vehicle vehicle = {.weights = {weights, AXLES}, .spacings = {spacings, AXLES - 1}, .varying_gap = draw_below(AXLES)};
  girder_Traffic one_load = {.vehicles = {&vehicle, 1}, .step_length = (length + 12.3) / 50};

  girder_Cause cause = {.is_backward = draw_below(2), .step = draw_below(50), .gap_length = NAN};
  if (vehicle.varying_gap) {
    vehicle.longest_gap = INFINITY;
    cause.gap_length = draw_below(4) ? spacings[vehicle.varying_gap - 1] + draw_length() : INFINITY;
  }

  // Only a whole step may round by more in a longer vehicle.
  double tolerance = 1e-14 * (length + 12.3);
  if (draw_below(2)) {
    cause.step = girder_placed_step;
    cause.axle = 1 + draw_below(AXLES);
    cause.position = draw_below(4) ? draw_below(124) / 10.0 : draw_below(2) ? -1e-8 : 12.3 + 1e-8;
    tolerance = 1e-13;
  }

  for (int i = 0; i < AXLES; i++) {
    weights[i] = 1;
    expect_where_replayed(&one_load, cause, position_of(i + 1, cause, &one_load, 12.3), tolerance);
    weights[i] = 0;
  }
}

// An initializer that doesn't name the mark leaves a vehicle unmarked.
static void test_marked_vehicle(void) {
  girder_Span three[] = {{24, 1}, {32, 1}, {24, 1}};
  girder_Support four[] = {girder_Support_pinned, girder_Support_pinned, girder_Support_pinned, girder_Support_pinned};
  girder_Bridge bridge = {.spans = {three, 3}, .supports = {four, 4}};
  girder_Vehicle six_axles = {
    .weights = {(double[]){60, 100, 100, 110, 110, 110}, 6}, .spacings = {(double[]){4.5, 1.4, 7, 1.4, 1.4}, 5}};
  girder_Traffic alone = {.vehicles = {&six_axles, 1}, .step_length = 0.1};

  girder_Station station = {.span = 1, .fraction = 0.1};
  girder_Range moment, shear;
  girder_MutableRangeSlice moments = {&moment, 1}, shears = {&shear, 1};
  EXPECT(is_ok(girder_envelope(&bridge, &alone, (girder_StationSlice){&station, 1}, moments, shears)));
  EXPECT(fabs(moment.maximum.value - 158.5944) <= 5e-5);

  six_axles.omits_relieving_axles = true;
  EXPECT(is_ok(girder_envelope(&bridge, &alone, (girder_StationSlice){&station, 1}, moments, shears)));
  EXPECT(fabs(moment.maximum.value - 367.6149) <= 5e-5);

  girder_LoadingOrProblem again =
    girder_replay(&bridge, &alone, &station, girder_Effect_moment, girder_Sense_maximum, &moment.maximum.cause);
  EXPECT(again.kind == girder_LoadingOrProblem_ok && again.ok.value == moment.maximum.value);
}

static void *repeat_envelope(void *unused) {
  for (int i = 0; i < 50; i++) test_envelope(NULL);
  return unused;
}

static void test_threads(void) {
  pthread_t threads[4];
  for (size_t i = 0; i < COUNT(threads); i++) EXPECT(pthread_create(&threads[i], NULL, repeat_envelope, NULL) == 0);
  for (size_t i = 0; i < COUNT(threads); i++) EXPECT(pthread_join(threads[i], NULL) == 0);
}

static void test_unstable(void) {
  girder_Support seesaw[] = {girder_Support_free, girder_Support_pinned, girder_Support_free};
  Results results = garbage();
  girder_NothingOrProblem outcome = run(&(girder_Bridge){.spans = {spans, 2}, .supports = {seesaw, 3}}, &results);
  EXPECT(!is_ok(outcome) && outcome.failed.kind == girder_Problem_unstable);
  EXPECT(is_untouched(&results));
}

// A number that's no kind of support stops the call. That aborts the process, except in girder_TRY.
static void test_bad_tag(void) {
  girder_Support corrupt[] = {girder_Support_pinned, 7, girder_Support_pinned};
  girder_Bridge bridge = {.spans = {spans, 2}, .supports = {corrupt, 3}};
  Results results = garbage();
  girder_Heap heap = {0};
  EXPECT(girder_TRY(&heap, run(&bridge, &results)) != girder_RETURNED);
  EXPECT(is_untouched(&results));
  girder_free_heap(&heap);
}

// So does an output array that overlaps another argument, as in a call that's made in place.
static void test_overlap(void) {
  double numbers[] = {16, 48};
  girder_F64Slice positions = {numbers, COUNT(numbers)};
  girder_MutableF64Slice ordinates = {numbers, COUNT(numbers)};
  girder_Heap heap = {0};
  EXPECT(girder_TRY(&heap, girder_influence_line(&two_spans, &pier, girder_Effect_moment, positions, ordinates))
         != girder_RETURNED);
  EXPECT(numbers[0] == 16 && numbers[1] == 48);
  girder_free_heap(&heap);
}

static bool is_described_as(girder_Problem problem, const char *wanted) {
  girder_Text text = girder_describe(&problem);
  bool is_same = text.size == strlen(wanted) && memcmp(text.data, wanted, text.size) == 0;
  girder_drop_Text(&text);
  return is_same;
}

static void test_describe(void) {
  EXPECT(is_described_as((girder_Problem){.kind = girder_Problem_no_spans}, "the bridge has no spans"));

  // A problem's kind and index survive the trip out to C and back.
  girder_Span sliver[] = {spans[0], {.length = 1e-9, .stiffness = 1}};
  Results results = garbage();
  girder_NothingOrProblem outcome = run(&(girder_Bridge){.spans = {sliver, 2}, .supports = {pins, 3}}, &results);
  EXPECT(!is_ok(outcome) && outcome.failed.kind == girder_Problem_span_too_short);
  EXPECT(is_described_as(outcome.failed, "spans[1] is under a billionth of the bridge's length"));
}

int main(void) {
  test_influence_line();
  test_envelope(NULL);
  test_step_cause();
  test_placed_cause();
  test_varying_gap();
  for (int i = 0; i < 20000; i++) test_positions_of_any_cause();
  for (int is_backward = 0; is_backward < 2; is_backward++) {
    test_positions_across_an_endless_gap(is_backward, INFINITY);
    test_positions_across_an_endless_gap(is_backward, 1e30);
  }
  test_marked_vehicle();
  test_threads();
  test_unstable();
  test_bad_tag();
  test_overlap();
  test_describe();
  puts("The C tests passed.");
}

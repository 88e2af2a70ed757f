// Times one envelope of a bridge of spans about 35 m long, with a station at each tenth of each.
//
//     timing SPANS VEHICLES STEP_LENGTH [AXLES] [overhung] [marked]
//
// Without AXLES, the vehicles are road trucks of 2 to 11 axles. If VEHICLES is the word `design`,
// they're a design truck and a pair of them, with gaps that vary. With the word `marked`, each leaves
// out the axles that relieve. With the word `overhung`, both ends of the bridge are free.
#include <math.h>
#include <stdio.h>
#include <stdlib.h>
#include <string.h>
#include <time.h>

#include "girder.h"

enum { STATIONS_PER_SPAN = 11, MAX_TRUCK_AXLES = 11 };

static girder_Vehicle design_vehicles[] = {
  {.weights = {(double[]){35, 145, 145}, 3}, .spacings = {(double[]){4.3, 4.3}, 2},
   .spread_load = 9.3, .varying_gap = 2, .longest_gap = 9},
  {.weights = {(double[]){31.5, 130.5, 130.5, 31.5, 130.5, 130.5}, 6},
   .spacings = {(double[]){4.3, 4.3, 15, 4.3, 4.3}, 5},
   .spread_load = 8.37, .varying_gap = 3, .longest_gap = INFINITY},
};

static void *allocate(size_t count, size_t size) {
  void *block = calloc(count, size);
  if (block) return block;
  fputs("Out of memory.\n", stderr);
  exit(1);
}

static double seconds(void) {
  struct timespec now;
  clock_gettime(CLOCK_MONOTONIC, &now);
  return now.tv_sec + now.tv_nsec / 1e9;
}

int main(int argc, char **argv) {
  bool is_marked = argc > 1 && strcmp(argv[argc - 1], "marked") == 0;
  if (is_marked) argc--;
  bool is_overhung = argc > 1 && strcmp(argv[argc - 1], "overhung") == 0;
  if (is_overhung) argc--;
  if (argc != 4 && argc != 5) {
    fputs("usage: timing SPANS VEHICLES STEP_LENGTH [AXLES] [overhung] [marked]\n", stderr);
    return 2;
  }
  size_t span_count = strtoul(argv[1], NULL, 10), vehicle_count = strtoul(argv[2], NULL, 10);
  size_t count = span_count * STATIONS_PER_SPAN;

  girder_Span *spans = allocate(span_count, sizeof *spans);
  for (size_t i = 0; i < span_count; i++) spans[i] = (girder_Span){.length = 28 + i * 7 % 15, .stiffness = 5 + i % 3};
  girder_Support *supports = allocate(span_count + 1, sizeof *supports);
  for (size_t i = 0; i <= span_count; i++) supports[i] = girder_Support_pinned;
  if (is_overhung) supports[0] = supports[span_count] = girder_Support_free;
  girder_Station *stations = allocate(count, sizeof *stations);
  for (size_t i = 0; i < count; i++) {
    stations[i] = (girder_Station){.span = i / STATIONS_PER_SPAN, .fraction = i % STATIONS_PER_SPAN / 10.0};
  }

  girder_Vehicle *vehicles = allocate(vehicle_count, sizeof *vehicles);
  for (size_t i = 0; i < vehicle_count; i++) {
    size_t size = argc == 5 ? strtoul(argv[4], NULL, 10) : 2 + i * 3 % (MAX_TRUCK_AXLES - 1);
    double *weights = allocate(size, sizeof *weights), *spacings = allocate(size, sizeof *spacings);
    for (size_t j = 0; j < size; j++) {
      weights[j] = 50 + (i * 37 + j * 53) % 71;
      spacings[j] = 1.2 + (i * 11 + j * 29) % 47 / 10.0;
    }
    vehicles[i] = (girder_Vehicle){
      .weights = {weights, size}, .spacings = {spacings, size - 1}, .spread_load = size < 5 ? 9.3 : 0};
  }

  if (strcmp(argv[2], "design") == 0) {
    vehicles = design_vehicles;
    vehicle_count = 2;
  }
  for (size_t i = 0; i < vehicle_count; i++) vehicles[i].omits_relieving_axles = is_marked;

  girder_Bridge bridge = {.spans = {spans, span_count}, .supports = {supports, span_count + 1}};
  girder_Traffic traffic = {.vehicles = {vehicles, vehicle_count}, .step_length = strtod(argv[3], NULL)};
  girder_Range *moments = allocate(count, sizeof *moments), *shears = allocate(count, sizeof *shears);

  double start = seconds();
  girder_NothingOrProblem outcome =
    girder_envelope(&bridge, &traffic, (girder_StationSlice){stations, count},
                    (girder_MutableRangeSlice){moments, count}, (girder_MutableRangeSlice){shears, count});
  double elapsed = seconds() - start;
  if (outcome.kind == girder_NothingOrProblem_failed) {
    fputs("The job was refused.\n", stderr);
    return 1;
  }

  // The total width lets two builds be compared.
  double width = 0;
  for (size_t i = 0; i < count; i++) {
    width += moments[i].maximum.value - moments[i].minimum.value;
    width += shears[i].maximum.value - shears[i].minimum.value;
  }
  printf("%zu stations in %.3f s, with a total width of %.17g\n", count, elapsed, width);
}

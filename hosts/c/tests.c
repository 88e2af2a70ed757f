// Tests the library as a C program sees it.
#include <math.h>
#include <stdio.h>
#include <stdlib.h>
#include <string.h>

#include "girder.h"

#define COUNT(array) (sizeof(array) / sizeof *(array))
#define EXPECT(condition) expect(condition, #condition, __LINE__)

static void expect(bool is_true, const char *what, int line) {
  if (is_true) return;
  fprintf(stderr, "tests.c:%d: failed: %s\n", line, what);
  exit(1);
}

static bool is_near(double a, double b) { return fabs(a - b) <= 1e-9 * (1 + fabs(b)); }

static bool is_ok(girder_NothingOrProblem outcome) {
  return outcome.kind == girder_NothingOrProblem_ok;
}

static const girder_Span spans[] = {{.length = 32, .stiffness = 1}, {.length = 32, .stiffness = 1}};
static const girder_Support pins[] = {girder_Support_pinned, girder_Support_pinned, girder_Support_pinned};
static const girder_Bridge two_spans = {.spans = {spans, 2}, .supports = {pins, 3}};
static const girder_Station pier = {.span = 0, .fraction = 1};

static void test_influence_line(void) {
  double positions[] = {-1, 16, 32, 48}, ordinates[4];
  EXPECT(is_ok(girder_influence_line(&two_spans, &pier, girder_Effect_moment,
                                     (girder_F64Slice){positions, COUNT(positions)},
                                     (girder_MutableF64Slice){ordinates, COUNT(ordinates)})));
  EXPECT(ordinates[0] == 0 && is_near(ordinates[1], -3));
  EXPECT(is_near(ordinates[2], 0) && is_near(ordinates[3], -3));
}

static void test_describe(void) {
  const char *wanted = "the bridge has no spans";
  girder_Text text = girder_describe(&(girder_Problem){.kind = girder_Problem_no_spans});
  EXPECT(text.size == strlen(wanted) && memcmp(text.data, wanted, text.size) == 0);
  girder_drop_Text(&text);
}

int main(void) {
  test_influence_line();
  test_describe();
  puts("The C tests passed.");
}

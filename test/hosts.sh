#!/bin/sh
# Builds the library for C, and runs the programs that call it.
set -eu

stet build --lib c girder.stet -o dist/c

compile() {
  cc -O2 -Wall -Wextra -Werror -iquote dist/c "hosts/c/$1.c" dist/c/libgirder.a -pthread -lm -o "dist/$1"
}

compile tests
dist/tests

compile rate
dist/rate | diff hosts/c/rate.expected -

# A long viaduct, nearly the most steps that a crossing may have, and a train of 200 axles.
compile timing
dist/timing 40 20 0.05
dist/timing 2 5 0.00000012
dist/timing 5 1 0.05 200

# Gaps that vary: on five spans, and with nearly the most steps at the longest length.
dist/timing 5 design 0.05
dist/timing 2 design 0.00000015

# The largest of those again, leaving out the axles that relieve.
dist/timing 2 5 0.00000012 marked
dist/timing 5 1 0.05 200 marked
dist/timing 2 design 0.00000015 marked

# Free tips, where each axle is tried on and just off.
dist/timing 5 1 0.05 200 overhung
dist/timing 5 design 0.05 overhung

cc -O2 -fPIC -shared -DSTET_HIDES_NOTHING dist/c/girder_rt.c dist/c/girder_try.c dist/c/libgirder.a -pthread -o dist/libgirder.so
python3 -B hosts/python/exact.py dist/libgirder.so 100

#!/bin/sh
# Builds the library for C, and runs the programs that call it.
set -eu

stet build --lib c girder.stet -o dist/c

compile() {
  cc -O2 -Wall -Wextra -Werror -iquote dist/c "hosts/c/$1.c" dist/c/libgirder.a -pthread -lm -o "dist/$1"
}

compile tests
dist/tests

compile rate
dist/rate | diff hosts/c/rate.expected -

compile timing
dist/timing 3 5 0.05

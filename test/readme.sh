#!/bin/sh
# Builds README.md's example as it's shown, and again with the lines that README.md adds to it.
set -eu

dir=dist/readme
stet build --lib c girder.stet -o $dir

# Prints README.md's Nth block of C.
block() { awk -v wanted="$1" '/^```/ { is_on = $0 == "```c" && ++count == wanted; next } is_on' README.md; }

# Runs the program on standard input. README.md has to quote the last line that it prints.
expect_quoted() {
  cat > $dir/example.c
  cc -O2 -Wall -Wextra -Werror -iquote $dir -iquote hosts/c $dir/example.c $dir/libgirder.a -pthread -o $dir/example
  $dir/example > $dir/printed.txt
  last=$(tail -n 1 $dir/printed.txt)
  grep -qF "\`$last\`" README.md || { echo "README.md doesn't quote: $last" >&2; exit 1; }
}

before_the_call() { block 1 | sed '/girder_Station stations/,$d'; }
from_the_call() { block 1 | sed -n '/girder_Station stations/,$p' | sed '$d'; }

block 1 | expect_quoted
{ before_the_call; block 2; from_the_call; echo '}'; } | expect_quoted
{ echo '#include "positions.h"'; before_the_call; block 2; block 3; from_the_call; block 4; echo '}'; } | expect_quoted

# Any further block, such as a copy of positions.h, would need a test of its own.
test -z "$(block 5)"

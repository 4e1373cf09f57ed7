#!/bin/sh
# Builds the library and its C++ callers, and runs them. It runs in the package's folder.
set -eu

stet build --lib c bottle.stet -o dist
(cd dist && cc -O2 -c bottle_rt.c bottle_try.c && ar rs libbottle.a bottle_rt.o bottle_try.o)
for name in gauge tests; do
  c++ -std=c++17 -O2 -Wall -Wextra -Werror -Idist "hosts/cpp/$name.cpp" dist/libbottle.a -pthread \
    -o "dist/$name"
done

dist/tests

# Runs the gauge on the flacon, and expects an exit code and the end of what it prints.
expect_gauge() {
  code=$1 ending=$2
  shift 2
  status=0
  output=$(dist/gauge examples/flacon.bottle 50000 3000 "$@" 2>&1) || status=$?
  case "$status $output" in
    "$code "*"$ending") ;;
    *) echo "gauge $* exited with $status: $output"; exit 1 ;;
  esac
}

expect_gauge 0 'large enough'
expect_gauge 1 'too small' width=40
expect_gauge 2 'must be from 30 to 80' width=400

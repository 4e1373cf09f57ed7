#!/bin/sh
# Builds the library and its C++ callers, and runs them. It runs in the package's folder.
set -eu

stet build --lib c bottle.stet -o dist
(cd dist && cc -O2 -c bottle_rt.c bottle_try.c && ar rs libbottle.a bottle_rt.o bottle_try.o)
for name in gauge tests; do
  c++ -std=c++17 -O2 -Wall -Wextra -Werror -Idist "hosts/cpp/$name.cpp" dist/libbottle.a -pthread \
    -o "dist/$name"
done

dist/tests

# Runs the gauge on the description, and expects an exit code and the end of what it prints.
description=examples/flacon.bottle
expect_gauge() {
  code=$1 ending=$2
  shift 2
  status=0
  output=$(dist/gauge "$description" 50000 3000 "$@" 2>&1) || status=$?
  case "$status $output" in
    "$code "*"$ending") ;;
    *) echo "gauge $* exited with $status: $output"; exit 1 ;;
  esac
}

expect_gauge 0 'large enough'
expect_gauge 1 'too small' width=40
expect_gauge 2 'must be from 30 to 80' width=400

tolerances='width=55.5..56.5 depth=31.5..32.5 base=7..9 wall=2.8..3.2'
expect_gauge 0 'large enough' $tolerances height=56
echo "$output" | grep -q '^1048576 '
expect_gauge 1 'too small: base=9 depth=31.5 height=52 shoulder=8 wall=3.2 width=55.5' $tolerances

# The bottle that's named can be pasted back, and keeps all of its digits.
expect_gauge 1 'too small' ${output##*:}
expect_gauge 1 'wall=4.999999999999999 width=56' wall=4.999999999999999..4.999999999999999

expect_gauge 2 '`wall` is from 3.2 to 2.8, which is reversed' wall=3.2..2.8
expect_gauge 2 '`wall` is from 0.5 to 3, but must be from 1 to 5' wall=0.5..3
expect_gauge 2 'no dimension named `largeur`' largeur=1..2
expect_gauge 2 '`wall` is set twice' wall=4..5 wall=2..3
for ends in thin..3 2.. 2...3 2..3..4; do
  expect_gauge 2 "\`wall\` needs two numbers, as in 1..2, not $ends" "wall=$ends"
done

description=dist/jar.bottle
cat > "$description" <<END
dimension height = 70 from 60 to 80
dimension plug = 4 from 1 to 75
body = cylinder(diameter: 40, height: height)
cavity = cylinder(diameter: 34, height: 90).move(z: 6)
fill_limit = height - plug
END

# Expects the plug to be refused, with nothing else printed.
expect_twice() {
  expect_gauge 2 '`plug` is set twice' "$@"
  [ "$output" = '`plug` is set twice' ] || { echo "gauge $* printed more: $output"; exit 1; }
}

expect_twice plug=10 plug=4
expect_twice plug=4 plug=4
expect_twice plug=10 height=70..71 plug=4

# No way of giving a dimension hides another, wherever the two are among the arguments.
for first in 4 10 4..4 2..3; do
  for second in 4 10 4..4 2..3; do
    for other in height=70 height=70..71; do
      expect_twice "$other" "plug=$first" "plug=$second"
      expect_twice "plug=$first" "$other" "plug=$second"
      expect_twice "plug=$first" "plug=$second" "$other"
    done
  done
done

# Expects the gauge to print no table, to exit with 2, and to say just this on standard error.
expect_refusal() {
  message=$1
  shift
  status=0
  table=$(cd dist && ./gauge "$@" 2> errors.txt) || status=$?
  [ "$status" = 2 ] && [ -z "$table" ] && [ "$(cat dist/errors.txt)" = "$message" ] ||
    { echo "gauge $* exited with $status: $table$(cat dist/errors.txt)"; exit 1; }
}

flacon=../examples/flacon.bottle
expect_refusal 'usage: gauge FILE PERFUME_MICROLITERS AIR_MICROLITERS [NAME=VALUE | NAME=LOW..HIGH]...' \
  $flacon 50000
expect_refusal "can't read nowhere.bottle" nowhere.bottle 50000 3000
expect_refusal 'bad number: 50,5' $flacon 50,5 3000
expect_refusal 'expected NAME=VALUE: wall' $flacon 50000 3000 wall

printf 'body = sphere(diameter: 9)\ncavity = bodi\n' > dist/jar.bottle
expect_refusal "jar.bottle:2:10: \`bodi\` isn't defined above" jar.bottle 50000 3000

# This tank holds exactly what's needed, so each row is undecided.
cat > dist/tank.bottle <<END
body = box(width: 60, depth: 50, height: 30)
cavity = box(width: 50, depth: 40, height: 25).move(z: 5)
END

status=0
output=$(dist/gauge dist/tank.bottle 47000 3000) || status=$?
rows=$(echo "$output" | awk 'NR > 1 { print $1, $NF }')
[ "$status" = 1 ] && [ "$rows" = "$(printf '%s undecided\n' 1024 4096 16384 65536 262144)" ] ||
  { echo "the tank's gauge exited with $status: $output"; exit 1; }

# Prints README.md's blocks of one kind.
readme_blocks() { sed -n "/^\`\`\`$1\$/,/^\`\`\`\$/p" README.md | grep -v '^```'; }

# README.md's examples print what it shows, apart from the gauge's times.
readme_blocks cpp > dist/readme.cpp
c++ -std=c++17 -O2 -Wall -Wextra -Werror -Idist -Ihosts/cpp dist/readme.cpp dist/libbottle.a -pthread \
  -o dist/readme
readme_blocks text > dist/shown.txt
dist/readme | diff dist/shown.txt -

without_times() { awk '$1 ~ /^[0-9]+$/ { $2 = "" } { print }'; }
readme_blocks console | grep -v '^\$ ' | without_times > dist/shown.txt
readme_blocks console | sed -n 's/^\$ //p' | sh | without_times | diff dist/shown.txt -

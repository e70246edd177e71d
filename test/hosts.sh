#!/bin/sh
# Builds the library for C++, and runs the C++ tests. It runs in the package's folder.
set -eu

out=dist/test
stet build --lib c roster.stet -o $out
(cd $out && cc -O2 -c roster_rt.c roster_try.c)

# Usage: compile NAME FLAGS...
compile() {
  name=$1
  shift
  c++ -std=c++17 -Wall -Wextra -Werror "$@" -iquote $out hosts/cpp/$name.cpp hosts/cpp/roster.cpp \
    $out/roster_rt.o $out/roster_try.o $out/libroster.a -pthread -o $out/$name
}

compile tests -g -fsanitize=address,undefined -fno-sanitize-recover=all
$out/tests

# Bo is the only keyholder who's free on Sunday, and can't both open and close.
compile demo
$out/demo >$out/demo.txt
grep -q '^Wed open   Ann$' $out/demo.txt
grep -Eq '^  Bo .*is working "Sun (open|close)", which overlaps it$' $out/demo.txt

# README.md shows this output.
compile sick_day
$out/sick_day >$out/sick_day.txt
diff - $out/sick_day.txt <<'END'
Tell Bo they're off Wed office: Bo is unavailable for some or all of it
Tell Ann they're off Wed till: Ann is working "Wed office", which overlaps it
Tell Ann they're on Wed office
Tell Cy they're on Wed till
END

# A hypermarket with enough staff, and then with about half of what it needs, on shifts for one
# person and on shifts for up to four. The first is revised too, and slow/revisions.sh has more.
compile large -O2
$out/large 500 2200 1 10
$out/large 500 5000 1
$out/large 500 2000 4

# A superstore, built and revised again with ten of its people marked as agency workers.
$out/large 200 880 1 4 10

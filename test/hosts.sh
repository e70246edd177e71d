#!/bin/sh
# Builds the library for C++, and runs the C++ tests. It runs in the package's folder.
set -eu

out=dist/test
. hosts/cpp/build.sh

compile hosts/cpp/tests.cpp -g -fsanitize=address,undefined -fno-sanitize-recover=all
$out/tests

# Bo is the only keyholder who's free on Sunday, and can't both open and close.
compile hosts/cpp/demo.cpp
$out/demo >$out/demo.txt
grep -q '^Wed open   Ann$' $out/demo.txt
grep -Eq '^  Bo .*is working "Sun (open|close)", which overlaps it$' $out/demo.txt

# Only Ann can take over Bo's keys, so someone else has to take her till.
compile hosts/cpp/sick_day.cpp
$out/sick_day >$out/sick_day.txt
diff - $out/sick_day.txt <<'END'
Tell Bo they're off Wed office: Bo is unavailable for some or all of it
Tell Ann they're off Wed till: Ann is working "Wed office", which overlaps it
Tell Ann they're on Wed office
Tell Cy they're on Wed till
END

# A hypermarket with enough staff, and then with about half of what it needs, on shifts for one
# person and on shifts for up to four. The first is revised too, and slow/revisions.sh has more.
compile hosts/cpp/large.cpp -O2
$out/large --people=500 --shifts=2200 --sick=10
$out/large --people=500 --shifts=5000
$out/large --people=500 --shifts=2000 --most-needed=4

# A superstore, built and revised again with ten of its people marked as agency workers.
$out/large --people=200 --shifts=880 --sick=4 --agency=10

#!/bin/sh
# Builds and revises the largest stores, with and without agency workers, which takes several
# minutes. Run it in the package's folder.
set -eu

out=dist/slow
stet build --lib c roster.stet -o $out
(cd $out && cc -O2 -c roster_rt.c roster_try.c)
c++ -std=c++17 -O2 -iquote $out hosts/cpp/large.cpp hosts/cpp/roster.cpp \
  $out/roster_rt.o $out/roster_try.o $out/libroster.a -pthread -o $out/large

# 1,000 people with enough staff, and then with about half of what the store needs.
$out/large 1000 4400 1 20 50
$out/large 1000 4000 4 20 50
$out/large 500 5000 1 10 25

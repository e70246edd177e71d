#!/bin/sh
# Builds and revises the largest stores, with and without agency workers, which takes several
# minutes. Run it in the package's folder.
set -eu

out=dist/slow
. hosts/cpp/build.sh
compile hosts/cpp/large.cpp -O2

# 1,000 people with enough staff, and then with about half of what the store needs.
$out/large --people=1000 --shifts=4400 --sick=20 --agency=50
$out/large --people=1000 --shifts=4000 --most-needed=4 --sick=20 --agency=50
$out/large --people=500 --shifts=5000 --sick=10 --agency=25

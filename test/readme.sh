#!/bin/sh
# Checks that README.md's example prints what it shows. It runs in the package's folder.
set -eu

out=dist/readme
. hosts/cpp/build.sh

# Usage: block LANGUAGE
block() {
  sed -n "/^\`\`\`$1\$/,/^\`\`\`\$/p" README.md | sed '1d;$d'
}

block cpp >$out/example.cpp
compile $out/example.cpp
$out/example >$out/example.txt
block text | diff - $out/example.txt

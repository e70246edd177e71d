# The scripts in test/ and slow/ source this, in the package's folder. It builds the library in the
# folder $out, and defines `compile`.

stet build --lib c roster.stet -o $out
(cd $out && cc -O2 -c roster_rt.c roster_try.c)

# Usage: compile FOLDER/NAME.cpp FLAGS...
# Builds a caller of the library as $out/NAME.
compile() {
  c++ -std=c++17 -Wall -Wextra -Werror "$@" -iquote $out -iquote hosts/cpp hosts/cpp/roster.cpp \
    $out/roster_rt.o $out/roster_try.o $out/libroster.a -pthread -o "$out/$(basename "$1" .cpp)"
}

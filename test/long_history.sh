#!/bin/sh
# Keeps a chart in one heap through many songs. The caller is compiled just as README.md says, and
# with no sanitizer, since that changes how a heap gets its memory.
set -eu

out=$(mktemp -d)
trap 'rm -rf "$out"' EXIT
stet build --lib c numchart.stet -o "$out"

flags=$(sed -n 's/^    cc \(.*\) -iquote .*/\1/p' README.md)
test -n "$flags"
cc $flags -Wall -Werror -iquote "$out" hosts/c/long_history_fits.c \
  "$out/numchart_rt.c" "$out/libnumchart.a" -pthread -o "$out/long_history_fits"
"$out/long_history_fits" "$@"

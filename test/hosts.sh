#!/bin/sh
# Builds the library for C, and runs its C callers. The sanitizers fail a leak or a bad pointer.
set -eu

out=$(mktemp -d)
trap 'rm -rf "$out"' EXIT
stet build --lib c numchart.stet -o "$out"

compile() {
  cc -g -Wall -Werror -fsanitize=address,undefined -fno-sanitize-recover=all -iquote "$out" \
    "hosts/c/$1.c" "$out/numchart_rt.c" "$out/numchart_try.c" "$out/libnumchart.a" -pthread -o "$out/$1"
}

compile test
"$out/test"

compile demo
"$out/demo" >"$out/demo.txt"
diff hosts/c/demo.txt "$out/demo.txt"

compile gives_back_memory
"$out/gives_back_memory"

# These two are the slow ones, so they run side by side.
compile large
compile each_call_fits
"$out/each_call_fits" &
status=0
"$out/large" || status=$?
wait $!
exit $status

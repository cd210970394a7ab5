#!/bin/sh
# Builds the library for C, and runs its C callers. The sanitizers fail a leak or a bad pointer.
set -eu

out=$(mktemp -d)
trap 'rm -rf "$out"' EXIT
stet build --lib c numchart.stet -o "$out"

compile() {
  cc -g -Wall -Werror -fsanitize=address,undefined -fno-sanitize-recover=all -iquote "$out" \
    "hosts/c/$1.c" "$out/numchart_rt.c" "$out/numchart_try.c" "$out/libnumchart.a" -pthread -o "$out/$1"
}

# Every export has to be called by the C tests, including one that's added later.
exports=$(sed -n 's/^export fn \([A-Za-z_.]*\)(.*/\1/p' ./*.stet | tr . _)
test -n "$exports"
for name in $exports; do
  grep -q "numchart_$name(" hosts/c/test.c || { echo "hosts/c/test.c doesn't call $name" >&2; exit 1; }
done

# Every call on a chart has to fit in the memory that README.md gives.
for name in $(echo "$exports" | grep '^Chart_'); do
  grep -q "numchart_$name(" hosts/c/each_call_fits.c hosts/c/songs.h ||
    { echo "hosts/c/each_call_fits.c doesn't call $name" >&2; exit 1; }
done

compile test
"$out/test"

compile demo
"$out/demo" >"$out/demo.txt"
diff hosts/c/demo.txt "$out/demo.txt"

compile gives_back_memory
"$out/gives_back_memory"

# These two are the slow ones, so they run side by side.
compile large
compile each_call_fits
"$out/each_call_fits" &
status=0
"$out/large" || status=$?
wait $!
exit $status

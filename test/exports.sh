#!/bin/sh
# Fails if a C test leaves out an export that it has to call, including one that's added later.
set -eu

exports=$(sed -n 's/^export fn \([A-Za-z_.]*\)(.*/\1/p' ./*.stet | tr . _)
chart_calls=$(echo "$exports" | grep '^Chart_')

# Takes a list of names, and then the files that have to call each of them between them.
expect_calls() {
  names=$1
  shift
  test -n "$names"
  for name in $names; do
    grep -q "numchart_$name(" "$@" || { echo "hosts/c/$1 doesn't call $name" >&2; exit 1; }
  done
}

cd hosts/c
expect_calls "$exports" test.c

# Every call on a chart has to fit in the memory that README.md gives, whatever came before it.
expect_calls "$chart_calls" each_call_fits.c songs.h
expect_calls "$chart_calls" long_history_fits.c songs.h

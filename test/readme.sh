#!/bin/sh
# Runs each C program in README.md by the commands that it gives, and expects the text that it shows.
set -eu

out=$(mktemp -d)
trap 'rm -rf "$out"' EXIT
mkdir "$out/proofs"
cp README.md ./*.stet "$out"
cp proofs/*.stet "$out/proofs"
cd "$out"

sed -n '/^    stet build/,/^$/p' README.md >commands.sh
awk '
  /^```c$/    { file = ++count ".c"; next }
  /^```text$/ { file = count ".txt"; next }
  /^```$/     { file = "" }
  file        { print > file }
' README.md

for program in [0-9]*.c; do
  cp "$program" example.c
  sh -e commands.sh >printed
  diff "${program%.c}.txt" printed
done

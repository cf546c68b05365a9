#!/bin/sh
# Runs stress/main.stet with the widest vectors that this machine has, and without AVX-512, on one
# core and on four. Each has to print just what a build with no vectors does.
set -eu

folder=$(mktemp -d)
trap 'rm -rf "$folder"' EXIT
stet build stress/main.stet --dev -o "$folder/scalar"
stet build stress/main.stet -o "$folder/widest"
stet build stress/main.stet --no-avx512 -o "$folder/narrow"

STET_CORES=1 "$folder/scalar" > "$folder/expected"
test "$(wc -l < "$folder/expected")" -eq 27

for build in widest narrow; do
  for cores in 1 4; do
    STET_CORES=$cores "$folder/$build" > "$folder/printed"
    diff "$folder/expected" "$folder/printed"
  done
done

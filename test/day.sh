#!/bin/sh
# `stet test` runs vector code a lane at a time and parallel loops in order. This runs the real
# thing on a whole day's samples, with one core and with four. The checksums are the ones that the
# package gave before it was tuned.
set -eu

folder=$(mktemp -d)
trap 'rm -rf "$folder"' EXIT
stet build bench/day.stet -o "$folder/day"

cat > "$folder/expected" <<'END'
calibrate: 144555324450389698
all at once: 86193481064
by frames: 86193481064
one at a time: 86193481064
all at once, through Samples: 86193481064
by frames, through Samples: 86193481064
END

for cores in 1 4; do
  STET_CORES=$cores "$folder/day" samples > "$folder/printed"
  sed 's/:.*checksum \([0-9]*\))$/: \1/' "$folder/printed" | diff "$folder/expected" -
done

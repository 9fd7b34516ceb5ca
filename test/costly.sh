#!/bin/sh
# Checks that a costly sampler isn't compiled into slower code inside the scheduler than outside it.
# That takes two to ten times as long. One quick try is enough, so that load doesn't fail this.
set -eu
folder=$(mktemp -d)
trap 'rm -rf "$folder"' EXIT
stet build bench/costly.stet -o "$folder/costly"

status=0
check() {
  for _ in 1 2 3 4 5 6 7 8 9 10; do
    "$folder/costly" "$@" >"$folder/times"
    if awk '{ us[$1] = $2 } END { exit !(us["together:"] < 1.3 * (us["scheduler:"] + us["sampler:"])) }' \
      "$folder/times"; then
      return
    fi
  done

  echo "costly $*: the scheduler slows the sampler down:" $(cat "$folder/times")
  status=1
}

for sampler in spheres hashes lights orbits; do
  for size in 16 32 48 64; do
    check --sampler $sampler --tile-size $size
    check --sampler $sampler --tile-size $size --coarse --steps 2000
  done
done

exit $status

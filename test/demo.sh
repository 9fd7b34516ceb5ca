#!/bin/sh
# Checks that a target saves nearly four fifths of the samples in the demo's room.
set -eu
folder=$(mktemp -d)
trap 'rm -rf "$folder"' EXIT
stet build demo/main.stet -o "$folder/demo"

"$folder/demo" --samples 256 --noise 0.004 >"$folder/report"
if ! awk '/^mean samples/ { mean = $NF } END { exit !(53 <= mean && mean <= 57) }' "$folder/report"; then
  echo "the mean should be from 53 to 57 samples:"
  cat "$folder/report"
  exit 1
fi

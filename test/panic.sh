#!/bin/sh
# Checks that a panic in the sampler ends the program with its message, and leaves no worker waiting.
set -eu
folder=$(mktemp -d)
trap 'rm -rf "$folder"' EXIT
stet build tests/programs/panicking_sampler.stet --dev -o "$folder/program"

status=0
timeout 60 "$folder/program" 2>"$folder/log" || status=$?
if [ "$status" != 101 ] || ! grep -q "a bug in the sampler" "$folder/log"; then
  echo "the program should end with the sampler's panic, but exited with $status:"
  cat "$folder/log"
  exit 1
fi

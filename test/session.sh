#!/bin/sh
# Runs whole sessions through the optimized build, whose vector code the other tests only imitate.
# The checksums of the last frames are from the build before any tuning.
set -eu
folder=$(mktemp -d)
trap 'rm -rf "$folder"' EXIT
stet build bench/session.stet -o "$folder/session"

check() {
  expected=$1
  shift
  actual=$("$folder/session" --sessions 1 "$@")
  if [ "$actual" != "$expected" ]; then
    echo "session $*: the checksum is $actual, and should be $expected"
    exit 1
  fi
}

check 1889021241648839436
check 3290085249 --width 8 --height 8 --moves 10
check 72884081129197207 --width 640 --height 360 --tile-size 5 --block-size 2 --moves 100
check 6038331730244453283 --width 1921 --height 1081 --tile-size 100 --block-size 1 --moves 100
check 8910543368820914 --width 1 --height 100000 --moves 100

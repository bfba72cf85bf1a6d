#!/bin/sh
# Times a pumpside detector on an hour of audio. Scripts in Stet aren't optimized, which makes its
# sums ten times slower than they are in a user's program, so this builds one that is.
set -eu

mkdir -p tmp
work=$(mktemp -d tmp/hour.XXXXXX)
trap 'rm -rf "$work"' EXIT

stet build test/hour.stet -o "$work/hour"
"$work/hour" pumpside

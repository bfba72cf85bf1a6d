#!/bin/sh
# Runs survey/figures.stet, which takes a quarter as long once it's optimized.
set -eu

mkdir -p tmp
work=$(mktemp -d tmp/figures.XXXXXX)
trap 'rm -rf "$work"' EXIT

stet build survey/figures.stet -o "$work/figures"
"$work/figures"

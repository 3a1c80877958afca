#!/bin/sh
# Times watches and explanations of wide tables, with and without a common offset. The benchmark
# checks the times and the answers.
set -e

folder=$(mktemp -d)
trap 'rm -r "$folder"' EXIT

stet build bench/offsets.stet -o "$folder/offsets"
"$folder/offsets"

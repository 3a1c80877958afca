#!/bin/sh
# Fits and watches a tall, a square and a wide table with optimized code. The benchmark checks each
# answer.
set -e

folder=$(mktemp -d)
trap 'rm -r "$folder"' EXIT

stet build bench/main.stet -o "$folder/bench"
"$folder/bench" 100000 100
"$folder/bench" 500 500
"$folder/bench" 100 20000

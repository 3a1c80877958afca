#!/bin/sh
# Runs each benchmark with optimized code. They check their own answers and times.
set -e

folder=$(mktemp -d)
trap 'rm -r "$folder"' EXIT

for name in main offsets ranking; do
  stet build "bench/$name.stet" -o "$folder/$name"
done

# A tall, a square and a wide table.
"$folder/main" 100000 100
"$folder/main" 500 500
"$folder/main" 100 20000

"$folder/offsets"
"$folder/ranking"

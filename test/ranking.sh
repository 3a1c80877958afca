#!/bin/sh
# Ranks all of a very wide table's columns. The benchmark checks the times and the order of ties.
set -e

folder=$(mktemp -d)
trap 'rm -r "$folder"' EXIT

stet build bench/ranking.stet -o "$folder/ranking"
"$folder/ranking"

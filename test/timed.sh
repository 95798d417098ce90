#!/bin/sh
# Runs the programs in bench/timed/. Their limits are on time, so unlike the other scripts they have
# to be optimized.
set -e
folder=$(mktemp -d)
trap 'rm -r "$folder"' EXIT
for program in bench/timed/*.stet; do
  stet build "$program" -o "$folder/program"
  "$folder/program"
done

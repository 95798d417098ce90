#!/bin/sh
# Runs the programs in test/timed/. Their limits are on time, so unlike the other scripts they have
# to be optimized.
set -e
folder=$(mktemp -d)
trap 'rm -r "$folder"' EXIT
for program in test/timed/*.stet; do
  stet build "$program" -o "$folder/program"
  "$folder/program"
done

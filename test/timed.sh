#!/bin/sh
# Runs each check in test/timed/. Their limits are on time, so unlike the other scripts they have to
# be optimized. Each gets its main here, since stet would take a file that had one for a script.
set -e
mkdir -p tmp
folder=$(mktemp -d tmp/timed.XXXXXX)
trap 'rm -r "$folder"' EXIT
for file in test/timed/*.stet; do
  name=$(basename "$file" .stet)
  printf 'import /test/timed/%s\n\nfn main() { %s.run() }\n' "$name" "$name" > "$folder/main.stet"
  stet build "$folder/main.stet" -o "$folder/program" --quiet
  "$folder/program"
done

#!/bin/sh
# Runs scripts that are too slow for the gate, as `stet test --scripts` runs those in test/.
# From the project's top: PORT=7000 slow/run slow/*.stet
set -e
stet build
export PROGRAM="$PWD/tmp/main"
unset DATA
folder=$(mktemp -d)
trap 'rm -r "$folder"' EXIT
for script in "$@"; do
  stet build "$script" --dev -o "$folder/script"
  (cd "$folder" && rm -rf data && ./script)
  echo "$script passed"
done

#!/bin/sh
# Checks that an optimized build updates 10,000 weekly classes no slower than it writes them.
set -e
folder=$(mktemp -d)
trap 'rm -rf "$folder"' EXIT
stet build test/timing/main.stet -o "$folder/timing"
"$folder/timing"

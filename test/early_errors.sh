#!/bin/sh
# A .stet script isn't optimized, and the promise of a second is about a real build.
set -e
folder=$(mktemp -d)
trap 'rm -rf "$folder"' EXIT
stet build timed_tests/early_errors.stet -o "$folder/early_errors"
"$folder/early_errors"

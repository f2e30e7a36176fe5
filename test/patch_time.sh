#!/bin/sh
# Holds `apply_patch` to README.md's time. That's for `stet build`, whereas a script that's written
# in Stet gets a development build, which takes twice as long over each piece.
set -e
mkdir -p tmp
for name in large_patch patch_cost; do
  stet build "bench/$name.stet" -o "tmp/$name"
  "tmp/$name"
done

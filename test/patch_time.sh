#!/bin/sh
# Holds `apply_patch` to README.md's time. That's for `stet build`, whereas a script that's written
# in Stet gets a development build, which takes twice as long over each piece.
set -e
mkdir -p tmp
stet build tests/patch_time.stet -o tmp/patch_time
tmp/patch_time

#!/bin/sh
# A .stet script is built without optimizing, and this one races the real clock. Unoptimized, its
# scheduling alone can overload a busy machine. So it's built as a user's program would be.
set -e
mkdir -p tmp
trap 'rm -f tmp/real_pause' EXIT

stet build bench/real_pause.stet -o tmp/real_pause
tmp/real_pause

#!/bin/sh
# Tries the built server at a large size. One van gets ten years of daily readings and 500 jobs, and
# is planned around six shut days, read past every job's miles, booked and serviced. Another 120
# vans ask for one day at once, at the highest limit.
cd "$(dirname "$0")/.." || exit
exec node test/support/large_fleet.mjs "$PROGRAM"

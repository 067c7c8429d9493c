#!/bin/sh
# Gives the built server ten years of a van's daily readings, and checks the visit that it proposes.
# Then it fills a day at the highest limit, gives that van hundreds of jobs, shuts six days, reads it
# past all their miles and books it.
cd "$(dirname "$0")/.." || exit
exec node test/support/ten_years.mjs "$PROGRAM"

#!/bin/sh
# Gives the built server ten years of a van's daily readings, and checks the visit that it proposes.
cd "$(dirname "$0")/.." || exit
exec node test/support/ten_years.mjs "$PROGRAM"

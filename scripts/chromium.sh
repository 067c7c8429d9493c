#!/bin/sh
# Starts Chromium for test/play.sh, with its profile in a folder of its own.
# The screenshot script removes the profile that it asks for as soon as the browser ends. Chromium's
# network and storage helpers run a moment longer, and the removal often failed with ENOTEMPTY.
# `stet test` removes this one later, with the rest of the script's TMPDIR.
profile=$(mktemp -d "${TMPDIR:-/tmp}/profile-XXXXXX") || exit
for flag; do
  shift
  case $flag in --user-data-dir=*) flag=--user-data-dir=$profile ;; esac
  set -- "$@" "$flag"
done
exec "$REAL_CHROMIUM" "$@"

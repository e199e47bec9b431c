#!/bin/sh
# Starts Chromium for test/play.sh, with a profile that stays until stet clears the script's TMPDIR.
# screenshots.mjs kills just Chromium's main process, and then deletes the profile that it asked for.
# That fails with ENOTEMPTY if one of Chromium's other processes is still saving there.
profile=$(mktemp -d) || exit
for argument; do
  shift
  case $argument in --user-data-dir=*) argument=--user-data-dir=$profile ;; esac
  set -- "$@" "$argument"
done
exec "$REAL_CHROMIUM" "$@"

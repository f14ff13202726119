#!/bin/sh
# Starts $REAL_CHROME for test/play.sh, with a new profile in place of the one that it's given.
#
# Stet deletes the given profile as soon as Chromium's main process has ended. But the network
# service lives a moment longer and writes there, so the deletion often fails with ENOTEMPTY.
# This profile is in the script's TMPDIR, which `stet test` removes afterwards.
profile=$(mktemp -d "${TMPDIR:-/tmp}/profile-XXXXXX") || exit
for argument; do
  shift
  case $argument in --user-data-dir=*) argument=--user-data-dir=$profile ;; esac
  set -- "$@" "$argument"
done
exec "$REAL_CHROME" "$@"

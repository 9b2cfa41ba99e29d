#!/bin/sh
# Starts Chromium for test/play.sh, with its network service inside the browser's own process.
# As a process of its own, that service outlives the browser by a moment, and saves its state in the
# profile while the profile is being removed. The test then fails with ENOTEMPTY.
exec "$REAL_CHROME" --enable-features=NetworkServiceInProcess2 "$@"

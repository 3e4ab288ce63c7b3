#!/bin/sh
# Starts Chromium for test/play.sh, with its network service inside the browser's own process.
# As a separate process, the service outlives the browser and saves "Network Persistent State" while
# screenshots.mjs is deleting the profile. On a busy machine, that fails the test with ENOTEMPTY.
exec "$REAL_CHROMIUM" --enable-features=NetworkServiceInProcess2 "$@"

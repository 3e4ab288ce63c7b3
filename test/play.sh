#!/bin/sh
# Starts the built server, opens its first screen in Chromium, and saves a picture in tmp/frames.png.
# It fails on a 500, or if the page is blank, or logs or throws an error.
# It never skips itself, so it also fails if Chromium doesn't start.
cd "$(dirname "$0")/.." || exit

# scripts/chromium.sh avoids a race as Chromium exits.
if [ ! -x scripts/chromium.sh ]; then
  echo "scripts/chromium.sh is missing, or isn't executable." >&2
  exit 1
fi

REAL_CHROMIUM=$(command -v "${CHROME:-${CHROME_PATH:-chromium}}")
if [ -n "$REAL_CHROMIUM" ]; then
  export REAL_CHROMIUM CHROME="$PWD/scripts/chromium.sh" CHROME_PATH="$PWD/scripts/chromium.sh"
fi

exec node "$STET_ROOT/web/browser/screenshots.mjs" "$PROGRAM" tmp/frames.png

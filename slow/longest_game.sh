#!/bin/sh
# Builds the server and plays all 500 rounds on it. This isn't in test/, since test/play.sh at times
# can't delete Chromium's profile while it runs.
set -e
cd "$(dirname "$0")/.."
stet build
top=$PWD folder=$(mktemp -d)
trap 'rm -r "$folder"' EXIT
cd "$folder"
export PORT="${PORT:-8095}"
ROUNDS=500 PROGRAM="$top/tmp/main" URL="http://127.0.0.1:$PORT" python3 "$top/test/long_game.py"

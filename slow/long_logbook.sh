#!/bin/sh
# Runs test/high_season.py with so many corrections that one request couldn't hold the day's logbook
# in memory. That takes over a minute on the gate's build, so run it by hand.
set -e
cd "$(dirname "$0")/.."
stet build
project=$PWD
data=$(mktemp -d)
trap 'rm -rf "$data"' EXIT
cd "$data"
export PORT="${PORT:-8431}"
PROGRAM="$project/tmp/main" URL="http://127.0.0.1:$PORT" "$project/test/high_season.py" 3000
echo "long_logbook: passed."

#!/bin/sh
# Runs test/backlog.py with a backlog that's too large to drop in one change.
# Run `stet build` first.
set -eu
project=$(cd "$(dirname "$0")/.." && pwd)
scratch=$(mktemp -d)
trap 'rm -rf "$scratch"' EXIT
cd "$scratch"
BACKLOG=500000 PROGRAM="$project/tmp/main" PORT="${PORT:-7400}" python3 "$project/test/run.py" backlog

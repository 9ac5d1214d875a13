#!/bin/sh
# Runs test/hoarder.stet with its slow cases too. Run it from the project's top.
set -e
stet build
project=$PWD
folder=$(mktemp -d)
trap 'rm -rf "$folder"' EXIT
cd "$folder"
export PORT="${PORT:-8099}"
SLOW=1 PROGRAM="$project/tmp/main" URL="http://127.0.0.1:$PORT" stet run "$project/test/hoarder.stet"

#!/bin/sh
# Runs the scripts in slow/, which take over a minute each. Run it from the project's top.
set -e
stet build
project=$PWD
folder=$(mktemp -d)
trap 'rm -rf "$folder"' EXIT
export PORT="${PORT:-8099}"
for script in "$project"/slow/*.stet; do
  cd "$(mktemp -d "$folder/XXXXXX")"
  PROGRAM="$project/tmp/main" URL="http://127.0.0.1:$PORT" stet run "$script"
  echo "$(basename "$script") passed"
done

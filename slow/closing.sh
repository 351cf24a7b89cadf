#!/bin/sh
# Checks that an optimized server closes the books on 50,000 fines in ten seconds. The gate's
# server isn't optimized, so it runs the same script on fewer.
set -e
cd "$(dirname "$0")/.."
stet build
server="$PWD/tmp/main" folder=$(mktemp -d)
trap 'rm -rf "$folder"' EXIT
stet build test/run.stet --dev -o "$folder/run"
cd "$folder"
PROGRAM="$server" FINES=50000 PORT=18080 URL=http://127.0.0.1:18080 ./run 2>log || {
  tail log
  exit 1
}
echo passed

#!/bin/sh
# Runs test/real_size.py with the largest budget in all but 100 lines, which a correction can still
# clear. It takes a few minutes, and the last download is over 100 MB. Run `stet build` first.
set -e
project=$(cd "$(dirname "$0")/.." && pwd)
folder=$(mktemp -d)
trap 'rm -rf "$folder"' EXIT
cd "$folder"
PROGRAM=${PROGRAM:-$project/tmp/main} PORT=${PORT:-8091} "$project/test/real_size.py" 9900

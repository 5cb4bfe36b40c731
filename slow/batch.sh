#!/bin/sh
# Runs test/batch.py with 399 wrong results, which takes several minutes. Run `stet build` first.
set -e
top=$(cd "$(dirname "$0")/.." && pwd)
mkdir -p "$top/tmp/slow"
cd "$top/tmp/slow"
PROGRAM="$top/tmp/main" python3 "$top/test/batch.py" 399

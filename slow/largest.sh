#!/bin/sh
# Runs the largest competition that the limits allow, which takes over a minute. From the project's
# top, with the program built: slow/largest.sh tmp/main
set -e
top=$(pwd)
PROGRAM=$(realpath "$1")
PORT=${PORT:-8123}
URL=http://127.0.0.1:$PORT
DATA=$(mktemp -d)
export PROGRAM PORT URL DATA
trap 'rm -rf "$DATA"' EXIT
cd "$DATA"
"$top/kit/bin/with-database" "$top/test/competition.py" --largest

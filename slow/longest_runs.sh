#!/bin/sh
# Runs the load test on the longest runs that the broker records, at the highest frame rate. It
# takes 6 minutes.
set -e
cd "$(dirname "$0")/.."
stet build
stet build test/load.stet -o tmp/load
cd tmp
PROGRAM=$PWD/main PORT=${PORT:-7777} RUN_SECONDS=299 RUN_FPS=60 ./load

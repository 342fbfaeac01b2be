#!/bin/sh
# Builds and runs oversized.stet, which takes about a minute and 1 GB of memory.
set -eu

cd "$(dirname "$0")/.."
stet build slow/oversized.stet -o tmp/oversized
tmp/oversized

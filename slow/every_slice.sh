#!/bin/sh
# Checks all 9,999 slices, which takes about two minutes on four cores. The gate doesn't run this.
set -e
cd "$(dirname "$0")/.."
stet run slow/every_slice.stet --release

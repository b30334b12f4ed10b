#!/bin/sh
# Tests aren't optimized, so the largest calls are checked by a built program.
set -e
stet build tests/real_size.stet -o tmp/real_size
tmp/real_size

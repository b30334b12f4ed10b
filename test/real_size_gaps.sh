#!/bin/sh
# The same sizes as in real_size.sh, with many readings missing and the short gaps bridged.
set -e
stet build tests/real_size.stet -o tmp/real_size_gaps
tmp/real_size_gaps gaps

#!/bin/sh
# With a long cycle, a long horizon should cost little more than a short one.
set -e
stet build tests/long_cycle.stet -o tmp/long_cycle
tmp/long_cycle

#!/bin/sh
# Runs the two programs in README.md, and compares what they print with what it shows.
set -e

# Prints the nth block of one language.
block() {
  awk -v fence='```'"$1" -v nth="$2" \
    '/^```$/ { inside = 0 } inside; $0 == fence && ++seen == nth { inside = 1 }' README.md
}

mkdir -p tmp
for nth in 1 2; do
  block stet $nth | sed 's|local/analogs|analogs|' > tmp/readme.stet
  stet run tmp/readme.stet > tmp/readme.txt
  block text $nth | diff - tmp/readme.txt
done

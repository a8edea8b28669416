#!/bin/sh
# Holds the public calls to what a workspace should buy, by counting the calls of a key function.
#
# A key function can't use a port or change anything, so only a `trace` shows that it was called.
# A release refuses one, so it's added to a copy of the program.

set -e
mkdir -p tmp
sed '/^fn traced(/s/{ row }/{ trace(row); row }/' meter/main.stet > tmp/meter.stet
stet run tmp/meter.stet 2>&1 | awk '
  /^row = / { reads++; total++; next }
  /^until / { built_by = total + $2; next }
  /^allow / {
    if (reads > $2 && total > built_by) { print "failed: it took " reads " reads: " $0; exit }
    reads = 0
    next
  }
  /^done$/ { is_done = 1; next }
  { print }
  END { exit !(is_done && total > 0) }
'

#!/bin/sh
# Holds the public calls to what a workspace should buy, by counting the calls of a key function,
# and separately those of a filter's test.
#
# Neither can use a port or change anything, so only a `trace` shows that it was called. A release
# refuses one, so it's added to a copy of the program.

set -e
mkdir -p tmp
sed -e '/^fn traced(/s/{ row }/{ trace(row); row }/' \
  -e '/^fn tested(/s/{ item }/{ trace(item); item }/' meter/main.stet > tmp/meter.stet
stet run tmp/meter.stet 2>&1 | awk '
  /^(row|item) = / { calls[$1]++; total[$1]++; next }
  /^until / { built_by["row"] = total["row"] + $2; built_by["item"] = total["item"] + $2; next }
  /^mark$/ { marked = total["row"]; next }
  /^since / {
    if (total["row"] - marked > $2) {
      print "failed: it took " (total["row"] - marked) " reads: " $0
      exit
    }
    next
  }
  /^allow / {
    for (kind in calls) {
      if (calls[kind] > $2 && total[kind] > built_by[kind]) {
        print "failed: it took " calls[kind] (kind == "row" ? " reads: " : " tests: ") $0
        exit
      }
      calls[kind] = 0
    }
    next
  }
  /^done$/ { is_done = 1; next }
  { print }
  END { exit !(is_done && total["row"] > 0 && total["item"] > 0) }
'

#!/bin/sh
# Holds the public calls to what a workspace should buy, by counting the calls of a key function,
# and separately those of a filter's test. The steps are in meter/, and meter/limits.stet says what
# each kind of limit means.

set -e

# In a copy of the program, each of those calls prints "key = …" or "item = …".
mkdir -p tmp/meter
cp meter/*.stet tmp/meter
sed -e '/^pub fn counted_key(/s/{ key }/{ trace(key); key }/' \
  -e '/^pub fn counted_test(/s/{ item }/{ trace(item); item }/' \
  meter/limits.stet > tmp/meter/limits.stet

stet run tmp/meter/main.stet 2>&1 | awk '
  function is_within(calls, most) { return calls["key"] <= most && calls["item"] <= most }
  function is_within_either(kind) { return step[kind] <= $2 || total[kind] <= $3 }

  function end_step(is_kept) {
    if (!is_kept) {
      print "failed: " $0
      printf "The step took %d reads and %d tests.\n", step["key"], step["item"]
      printf "The total is %d reads and %d tests.\n", total["key"], total["item"]
      exit
    }
    step["key"] = step["item"] = 0
  }

  /^(key|item) = / { step[$1]++; total[$1]++; is_traced[$1] = 1; next }
  /^start$/ { total["key"] = total["item"] = 0; next }
  /^step / { end_step(is_within(step, $2)); next }
  /^total / { end_step(is_within(total, $2)); next }
  /^step_or_total / { end_step(is_within_either("key") && is_within_either("item")); next }
  /^done$/ { is_done = 1; next }
  { print }

  END {
    if (!is_done) exit 1
    if (!is_traced["key"] || !is_traced["item"]) {
      print "failed: a trace is missing. Has counted_key or counted_test been reworded?"
      exit 1
    }
  }
'

// Makes the public calls, and holds each step to the limit on reads that README.md gives it. Run it
// by test/reads.sh, which does the counting. limits.stet says how.

import ./filters
import ./logs
import ./sorting

fn main() {
  sorting.check_all()
  logs.check_all()
  filters.check_all()
  Log.line("done")
}

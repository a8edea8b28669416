#!/bin/sh
# A program that has any claim, on any function, has the package proved again for its own key and
# filter. Those may panic, and it's still released.

set -e
MUST='must terminate' test/release_menus.sh
EXTRA='fn twice(n: u8) -> Int {
  claim result >= n

  2 * Int(n)
}' test/release_menus.sh

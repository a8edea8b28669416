// What the tests of the public calls share.

import sortedread { Bookmark, Filter }

pub data Fault { key: Int, severity: Int }

pub fn key_of(fault: Fault) -> Int { fault.key }

pub data AtLeast { severity: Int }

pub AtLeast is Filter<Fault> {
  fn passes(self, fault: Fault) -> Bool { fault.severity >= @severity }
}

pub fn saved(number: u64) -> Bookmark {
  Bookmark.from_u64(number) else panic("it isn't a bookmark")
}

// Callers save these numbers, so they mustn't change.
test "a bookmark's number has the format that callers have saved" {
  expect Bookmark.start().to_u64() == 0 and Bookmark.start(:backward).to_u64() == 1
  expect Bookmark { direction: :forward, gap: :after(0xabc) }.to_u64() == 0xabc4
  expect Bookmark { direction: :backward, gap: :end }.to_u64() == 0xd
  expect Bookmark { direction: :forward, gap: :after(5) }.turned().to_u64() == 0x5b
}

test "a number that isn't a bookmark is refused" {
  expect Bookmark.from_u64(each(u64.max_value(), 0x10, 0x1c)) is none
}

test "a bookmark has only one number" (number: u64) {
  if Bookmark.from_u64(number) is some(bookmark) { expect bookmark.to_u64() == number }
}

// Which of a table's items are a listing's rows.

// A test of an item. It's a record of the caller's and not a stored function, which would put the
// values that it depends on in the heap. So it can borrow them, as it would some typed letters.
pub trait Filter<T> {
  // No answer is kept, so this may be called each time that an item is reread.
  passes(self, item: T) -> Bool uses nothing

  // If so, a seek needs no pass of its own, and a log is walked. It's safe to leave this false.
  //
  // This trait can't have a claim. It would count as the importer's own, and a release that has one
  // has to prove this whole package again, for its key function and its filter.
  passes_everything(self) -> Bool uses nothing { false }
}

// The filter of a listing that has none.
pub data Everything {}

pub Everything is Filter {
  inline fn passes(self, _item: T) -> Bool { true }
  inline fn passes_everything(self) -> Bool { true }
}

// A device's menu of fault codes. The table is stored in order of code, and is shown by name, three
// rows at a time. Only a 16-bit bookmark is kept from one page to the next.

import sortedread {
  Bookmark, Filter, FilteredReader, Reader, jump_from, read_filtered, read_from, row_count,
  row_number,
}

data Fault { code: u8, name: Text, severity: u8 }

const faults: List<Fault> = [
  Fault { code: 10, name: "Pump stalled", severity: 3 },
  Fault { code: 11, name: "Door open", severity: 1 },
  Fault { code: 12, name: "Water low", severity: 2 },
  Fault { code: 13, name: "Heater cut out", severity: 3 },
  Fault { code: 14, name: "Filter blocked", severity: 2 },
  Fault { code: 15, name: "Salt low", severity: 1 },
  Fault { code: 16, name: "Leak", severity: 3 },
  Fault { code: 17, name: "Arm jammed", severity: 2 },
]

const page_size = 3

fn name_of(fault: Fault) -> Str { fault.name }
fn severity_of(fault: Fault) -> u8 { fault.severity }

// What the user has chosen to see. The letters are borrowed, so this needs no heap.
data Search { letters: Str = "", min_severity: u8 = 0 }

Search is Filter<Fault> {
  fn passes(self, fault: Fault) -> Bool {
    fault.severity >= @min_severity and fault.name.contains(@letters)
  }
}

fn print_row(fault: Fault) { Console.print("  E{fault.code} {fault.name}") }

// Borrows whatever memory is spare just now, and returns the bookmark for the next page.
fn print_page(saved: u16, edit spare: [u8]) -> u16 {
  place = Bookmark.from_u64(saved) else panic("this program saved the bookmark")
  var rows = 0
  after = read_from(faults, name_of, edit spare, place, (_, fault) => {
    print_row(fault)
    rows += 1
    rows < page_size
  })

  u16(after.to_u64())
}

// Shows the page that a scroll bar has been dragged to, so many percent of the way down.
fn print_scrolled(search: Search, percent: Size, edit spare: [u8]) {
  count = row_count(faults, search)
  top = jump_from(faults, name_of, Bookmark.start(), count * percent / 100, search)
  var rows = 0
  after = read_filtered(faults, name_of, edit spare, top, search, (_, fault) => {
    print_row(fault)
    rows += 1
    rows < page_size
  })

  Console.print("  Down to row {row_number(faults, name_of, after, search)} of {count}")
}

fn main() {
  var spare = [u8(0); 8]
  Console.print("Page 1, with 8 bytes to spare")
  saved = print_page(0, edit spare)
  Console.print("Page 2, with none")
  _ = print_page(saved, edit spare[..0])

  Console.print("From P")
  var by_name = Reader(faults, name_of, workspace: [u8(0); 2])
  by_name.seek("P")
  at_p = by_name.bookmark()
  while by_name.next() is some(fault) { print_row(fault) }

  Console.print("Just above P")
  by_name.resume(at_p.turned())
  if by_name.next() is some(fault) { print_row(fault) }

  Console.print("Worst first, and then by code")
  for fault in Reader(faults, severity_of, workspace: [u8(0); 2], direction: :backward) {
    print_row(fault)
  }

  Console.print("Severity 2 and up, a third of the way down")
  print_scrolled(Search { min_severity: 2 }, 34, edit spare)

  Console.print("The last name that has \"low\" in it")
  var found =
    FilteredReader(faults, name_of, workspace: [u8(0); 2], filter: Search { letters: "low" })
  found.jump(max(found.row_count() - 1, 0))
  if found.next() is some(fault) { print_row(fault) }
  Console.print("  Row {found.row_number()} of {found.row_count()}")
}

part of sortedread

// Generic code that a program doesn't call is proved for an unknown filter. That might make reads
// of its own, so nothing could be claimed about those. This gives the prover a known one instead.
// Nothing calls it. It can't be in proved.stet, which an importer's program doesn't include.
internal fn use_a_filter(edit reader: FilteredReader<Int, Int, 1, Everything>, edit spare: [u8]) {
  reader.seek(0)
  _ = reader.next()
  _ = read_filtered([0], itself, edit spare, reader.bookmark(), Everything {}, (_, _) => true)
}

fn itself(item: Int) -> Int { item }

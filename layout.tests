test "800 items and 3 bytes get the layout that was worked by hand" {
  // Four matches of 2 bits, two of 4 and one of 6 take 22 bits. A ninth bucket would add 8 more.
  layout = Layout.choose(800, 3)
  expect layout.buckets == 8 and layout.bucket_size == 100 and layout.levels == 3
  expect layout.first_bit(3) == 22 and layout.bytes() == 3
  expect layout.max_reads_per_item() == 100 + 25 + 13 + 7
}

test "with no workspace, the table is one bucket" {
  layout = Layout.choose(1000, 0)
  expect layout.buckets == 1 and layout.bytes() == 0 and layout.max_reads_per_item() == 1000
}

fn expect_sound(layout: Layout, workspace_bytes: Size) {
  // The buckets cover the table, and each match knocks one of them out.
  expect (layout.buckets - 1) * layout.bucket_size < max(layout.items, 1)
  expect layout.buckets * layout.bucket_size >= layout.items

  var matches = 0, used = 0, route = layout.route(0)
  for level in 0..layout.levels {
    last_part = (layout.side_size(level) - 1) / layout.part_size(level)
    expect last_part < 1 << layout.width(level) and layout.width(level) <= 56
    expect layout.first_bit(level) == used
    matches += layout.matches(level)
    used += layout.matches(level) * layout.width(level)

    // A route's steps keep up with the formulas.
    expect route.has_match() and route.first_bit() == layout.first_bit(level)
    expect route.width == layout.width(level) and route.part_size == layout.part_size(level)
    expect route.side_size == layout.side_size(level)
    route.go_up()
  }

  expect route.is_at_top() and route.level_bit == used
  expect matches == layout.buckets - 1 and used <= 8 * workspace_bytes
}

test "every match has its own bits in the workspace, and enough of them" (
  items: Size,
  bytes: Size,
) {
  expect_sound(Layout.choose(items, bytes), bytes)
}

test "the layout is sound for the largest tables and workspaces" {
  items = each(0, 1, 2, 1 << 32, (1 << 56) - 1, 1 << 56)
  bytes = each(0, 1, 4096, 1 << 52, 1 << 53, 1 << 56)
  expect_sound(Layout.choose(items, bytes), bytes)
}

test "another byte never means more rereading" {
  for items in List.filled_by(200, n => n) + [1000, 1025, 4097, 10_000] {
    var before = max(items, 1)
    for bytes in 0..items / 8 + 4 {
      layout = Layout.choose(items, bytes)
      expect_sound(layout, bytes)
      expect layout.max_reads_per_item() <= before
      before = layout.max_reads_per_item()
    }
  }
}

test "rereading falls in proportion to the workspace" (items: u32, bytes: u16) {
  if bytes == 0 { return }
  log_items = u64(items).bit_width()
  expect Layout.choose(items, bytes).max_reads_per_item() <= Int(items) / bytes + log_items + 3
}

fn most_reads(items: Size, bytes: Size) -> Int { Layout.choose(items, bytes).max_reads_per_item() }

// These are the limits that README.md lists.
test most_reads {
  10_000, 0          => 10_000
  10_000, 16         => 443
  10_000, 256        => 36
  10_000, 1250       => 15
  1_000_000, 4096    => 192
  1_000_000, 125_000 => 21
}

test "the limit before the tournament is built is README.md's, with any workspace" {
  (items, limit) = each((0, 1), (255, 1021), (256, 2863), (10_000, 62_299))
  expect Layout.choose(items, each(0, 1, 16, 1250)).max_reads_until_built() == limit
}

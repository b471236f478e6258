fn with_mask(mask: u32) -> Snapshot { Snapshot { parent: none, mask, vector_base: 0 } }

test "bit 0 is line 0, and bit 31 is line 31" {
  expect with_mask(0x0000_0001).masks(0) and not with_mask(0x0000_0001).masks(31)
  expect with_mask(0x8000_0000).masks(31) and not with_mask(0x8000_0000).masks(0)
}

test "a bit decides its own line and no other" {
  bit = each(0..max_lines)
  for line in 0..max_lines {
    expect with_mask(u32(1) << bit).masks(line) == (line == bit)
    expect with_mask(~(u32(1) << bit)).masks(line) == (line != bit)
  }
}

test "a vector is the base plus the line, and never wraps" {
  expect Snapshot { parent: none, mask: 0, vector_base: 0x28 }.vector(4) == 0x2c
  expect Snapshot { parent: none, mask: 0, vector_base: 0xffff_ffff }.vector(1) == 0x1_0000_0000
}

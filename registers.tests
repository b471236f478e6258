fn with_mask(mask: u32) -> Snapshot { Snapshot { parent: none, mask, vector_base: 0 } }

test "bit 0 is line 0, and bit 31 is line 31" {
  expect with_mask(0x0000_0001).masks(0) and not with_mask(0x0000_0001).masks(31)
  expect with_mask(0x8000_0000).masks(31) and not with_mask(0x8000_0000).masks(0)
}

test "a bit decides its own line and no other" {
  bit = each(0..max_lines)
  for line in 0..max_lines {
    expect with_mask(u32(1) << bit).masks(line) == (line == bit)
    expect with_mask(~(u32(1) << bit)).masks(line) == (line != bit)
  }
}

test "a vector is the base plus the line, and never wraps" {
  expect Snapshot { parent: none, mask: 0, vector_base: 0x28 }.vector(4) == 0x2c
  expect Snapshot { parent: none, mask: 0, vector_base: 0xffff_ffff }.vector(1) == 0x1_0000_0000
}

test "setting or clearing a bit leaves the others alone" {
  expect with_mask(0xabcd_0000).with_bit(4, true) == with_mask(0xabcd_0010)
  expect with_mask(0xabcd_0000).with_bit(31, false) == with_mask(0x2bcd_0000)
  expect with_mask(0b01).with_bit(0, true).with_bit(1, false) == with_mask(0b01)
}

test "a write prints its words in hexadecimal" {
  expect "{Write { controller: 10, before: 4, after: 0 }}" == "10: 0x04 to 0x00"
  expect "{Write { controller: 1, before: 0xabcd_0000, after: 0xabcd_00ef }}"
    == "1: 0xabcd0000 to 0xabcd00ef"
}

fn add(edit blocks: Pool, byte: Int) -> PhysicalAddress {
  blocks.fill_spare(0, [u8(byte)])
  blocks.add_spare()
}

test "blocks are told apart and found again, even if they all want the same slot" {
  var blocks = Pool.new(1)
  differences = List.filled_by(100, address => Difference {
    address,
    before: add(edit blocks, 1 + address % 40),
    after: add(edit blocks, 31 + address % 50),
  })

  blocks.hash_new_blocks()

  var references = References.new(differences, 7)
  if each(false, true) {
    references = References { slots: List.filled(81, u64(0)), multiplier: 0 }
  }

  for index in 0..100 {
    expected: Action? = if index < 40 { none } else { :move(index % 40) }
    expect references.find_or_add(blocks, differences, index, :before) == expected
  }

  for index in 0..100 {
    expected: Action? = if index % 50 < 10 {
      :move(30 + index % 50)
    } else if index < 50 {
      none
    } else {
      :repeat(index - 50)
    }

    expect references.find_or_add(blocks, differences, index, :after) == expected
  }
}

const largest = Geometry { block_size: 4096, block_count: 1 << 60 }
const small = Geometry { block_size: 4096, block_count: 100 }

fn encode_head(change: Change, previous_end: Address) -> List<u8> {
  require previous_end <= change.start

  var head = List<u8>()
  put_head(edit head, change, previous_end)
  head
}

expect encode_head(Change { start: 310, count: 2, action: :move(7) }, 10) == ['m', 0xac, 2, 2, 7]

test "a head reads back, and no part of one does" {
  action = each(Action.write, Action.hole, Action.move(0), Action.move(1 << 59), Action.repeat(9))
  change = Change { start: each(1000, (1 << 60) - 300), count: each(1, 300), action }
  previous_end = each(0, 1000)
  head = encode_head(change, previous_end)
  expect decode_head(concat([head, "rest"]), previous_end, largest) == (change, head.size)
  for size in 0..head.size {
    expect decode_head(head[..size], previous_end, largest) fails :incomplete
  }
}

test "a head that makes no sense for the volume is invalid" {
  expect decode_head(['w', 0, 90], 10, small) succeeds
  expect decode_head(['w', 0, 91], 10, small) fails :invalid
  expect decode_head(['h', 91, 1], 10, small) fails :invalid
  expect decode_head(['h', 0, 0], 10, small) fails :invalid
  expect decode_head(['m', 0, 5, 95], 10, small) succeeds
  expect decode_head(['m', 0, 5, 96], 10, small) fails :invalid
  expect decode_head(['r', 0, 5, 5], 10, small) succeeds
  expect decode_head(['r', 0, 5, 6], 10, small) fails :invalid
  expect decode_head(['x', 0, 1], 10, small) fails :invalid
  expect decode_head(concat(["w", List.filled(11, u8(0xff))]), 10, small) fails :invalid
}

test "no head needs more than longest_head bytes to be judged" {
  padded_zero = concat([List.filled(each(8, 9, 10, 40), u8(0x80)), [0]])
  padded_one = concat([[0x81], padded_zero[1..]])
  head = concat(["m", padded_zero, padded_one, padded_zero])
  _ = decode_head(head.first_items(longest_head), 0, small) catch error {
    expect error is :invalid
    return
  }
}

test "a single byte is found and cleared, wherever it is" {
  var bytes = List.filled(each(0, 7, 8, 1023, 1024, 2100), u8(0))
  expect is_zero(bytes)
  for at in 0..bytes.size {
    bytes[at] = u8(1 << (at % 8))
    expect not is_zero(bytes)
    clear(edit bytes)
    expect bytes[at] == 0
  }
}

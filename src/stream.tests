import ./geometry { Geometry }

// Every kind of change: a move, the hole that it leaves, two new blocks, and a repeat of one.
fn sample() -> (Volume, Stream) {
  var volume = Volume.new("land", Geometry { block_size: 4, block_count: 20 })
  volume.write(5, "fijiniue")
  base = volume.take_snapshot()
  volume.move(5, 0, 2)
  volume.write(10, "guamapiaguam")
  target = volume.take_snapshot()
  stream = Stream.new(volume, base, target)
  (volume, stream)
}

test "any part of a stream can be read by itself" {
  (volume, unread) = sample()
  var stream = unread
  expected = concat([['m', 0, 2, 5], ['h', 3, 2], ['w', 3, 2], "guamapia", ['r', 0, 1, 10]])
  expect stream.offer.size == expected.size
  for start in 0..=expected.size {
    for end in start..=expected.size {
      var out = List<u8>()
      stream.read(volume, start, end, edit out)
      expect out == expected[start..end]
    }
  }
}

test "a stream whose target was dropped fails, and doesn't send the blocks that replaced it" {
  (original, unread) = sample()
  var volume = original, stream = unread, out = List<u8>()
  volume.drop_snapshot(stream.offer.target)
  volume.write(10, "mine")
  expect stream.read(volume, 0, stream.offer.size, edit out) fails UnknownSnapshot { generation: 2 }
}

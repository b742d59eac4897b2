test "taking a snapshot only compares it with the generation just before" {
  var volume = Volume.new("land", Geometry { block_size: 1, block_count: 100 })
  volume.write(0, "fiji")
  first = volume.take_snapshot()
  expect volume.newest_step?.base == volume.blank_snapshot()
  second = volume.take_snapshot()
  expect volume.newest_step?.base == first

  volume.drop_snapshot(second)
  volume.write(9, "niue")
  third = volume.take_snapshot()
  expect volume.newest_step is none
  expect volume.compare(first, third).changes == [Change { start: 9, count: 4, action: :write }]
}

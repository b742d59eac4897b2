import ./sender { Sender }

// The claim would also hold if every read failed.
test "both ends can be read, before, during and after a transfer" {
  geometry = Geometry { block_size: 4, block_count: 40 }
  var volume = Volume.new("land", geometry), standby = Receiver.new("land", geometry)
  volume.write(3, "fijiniue".repeat(15))
  target = volume.take_snapshot()
  var sender = Sender.new(volume, target, standby.report())
  while sender.next_packet(volume, 96) is some(packet) {
    expect reads_agree(volume, standby, 0, 160)
    _ = standby.receive(packet)
  }

  expect standby.exposed == target and reads_agree(volume, standby, 0, 160)
}

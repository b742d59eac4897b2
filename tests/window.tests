// A standby's window can be changed at any time, and costs it nothing that has arrived.
import remap { Sender }
import ./senders { packet_size }
import ./site { Site, numbers }

test "a window that's set before any packet decides which chunks are held" {
  var site = Site.new()
  expect site.standby.set_window(9696) == 9696 and site.standby.report().window == 9696
  expect site.deliver([0, 2, 7, 8]) == [:accepted, :held, :held, :early]
}

test "the same window changes nothing, and a larger one holds an early chunk that comes again" {
  var site = Site.new(window: 9696)
  expect site.deliver([0, 2, 7, 8]) == [:accepted, :held, :held, :early]
  before = site.standby.report().encode()
  expect site.standby.set_window(9696) == 9696 and site.standby.report().encode() == before

  expect site.standby.set_window(11_081) == 11_081 and site.standby.report().window == 11_081
  expect site.shown() == (0, [(1386, 2771), (8311, 9696)])
  expect site.deliver([8, 9]) == [:held, :early]
}

test "a transfer carries on in a window of one byte, which outlasts it" {
  var site = Site.new()
  _ = site.deliver([0, 1, 2])
  expect site.standby.set_window(1) == 1
  expect site.standby.report().window == 1 and site.shown() == (2771, [])
  site.expect_standby_reads_as(site.volume.blank_snapshot())

  expect site.deliver([4]) == [:early]
  expect site.deliver(numbers(3, 1481)).last() == :published and site.standby.report().window == 1
  site.expect_standby_reads_as(site.first)
}

test "a window outlasts a transfer that's replaced" {
  var site = Site.new()
  _ = site.deliver([0, 2])
  expect site.standby.set_window(5000) == 5000

  second = site.snapshot_after_rewriting(0)
  var sender = Sender.straight_to(site.volume, second, site.standby.report())
  offer = sender.next_packet(site.volume, packet_size) else panic("the offer comes first")
  expect site.standby.receive(offer) == :accepted
  expect site.standby.report().building?.target == second and site.standby.report().window == 5000
}

test "a window only shrinks as far as the last held byte" {
  var site = Site.new()
  _ = site.deliver([0, 1, 3, 7])

  // Chunk 7 ends 8,310 bytes past the first missing one, though only 2,770 are held.
  (wanted, granted) = each((1, 8310), (2770, 8310), (8309, 8310), (8310, 8310), (8311, 8311))
  expect site.standby.set_window(wanted) == granted and site.standby.report().window == granted
  expect site.shown() == (1386, [(2771, 4156), (8311, 9696)])
  expect site.deliver([7, 6, 8]) == [:duplicate, :held, :early]

  // No held chunk has to come again.
  expect site.deliver([2, 4, 5] + numbers(8, 1481)).last() == :published
  site.expect_standby_reads_as(site.first)
}

test "a window that held bytes kept larger only shrinks when it's set again" {
  var site = Site.new()
  _ = site.deliver([0, 2, 7])
  expect site.standby.set_window(1) == 9696
  expect site.deliver([1]) == [:accepted] and site.standby.report().window == 9696
  expect site.standby.set_window(1) == 9696 - 2771

  if each(false, true) { site.standby.abandon() } else { _ = site.deliver([3, 4, 5, 6]) }
  expect site.standby.report().window == 9696 - 2771
  expect site.standby.set_window(1) == 1
}

test "a window may be set as large as an Int" {
  var site = Site.new(window: 1386)
  expect site.deliver([0, 1, 1480]) == [:accepted, :accepted, :early]
  expect site.standby.set_window(Int.max_value()) == Int.max_value()
  expect site.deliver([1480]) == [:held]
  expect site.standby.set_window(1) == 2_048_004 - 1386
}

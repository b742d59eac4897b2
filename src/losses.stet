// What a timed sender keeps losing, and how long that waits before it's sent again.
//
// Repairs that always left a patience apart could meet the same regular fade forever. So from its
// third loss in a row, a packet waits for a time that's drawn from a fixed sequence of random
// numbers. The range of those times has no cap, since a fade's period may be many patiences.
import random { Rng }
import ./patience { Patience }
import ./ranges { ByteRange, RangeSet }

// This many losses in a row, of the offer or of a byte, are repaired without a wait.
const prompt_repairs = 2

pub type Losses {
  offer_losses: Size = 0,  // In a row.

  // Set n has the bytes that have been lost more than n times in a row.
  lost_more_than: [RangeSet; prompt_repairs] = [RangeSet.new(); prompt_repairs],
  wait: Wait = Wait { until: Int.min_value() },
  fruitless_waits: Size = 0,  // How many have begun since the first missing byte moved on.
  rng: Rng = random.new(0),
}

// There's one wait at a time, and whatever has to wait while it lasts joins it.
type Wait { until: i128, has_offer: Bool = false, bytes: RangeSet = RangeSet.new() }

pub fn Losses.new() -> Losses { Losses {} }

pub fn Losses.lose_offer(edit self, now: Int, patience: Patience) {
  claim @offer_strikes(now) <= (old self).offer_strikes(now) + 1
  claim every offset: Int { @strikes(offset, now) == (old self).strikes(offset, now) }

  @offer_losses += 1
  if @offer_losses > prompt_repairs {
    @start_waiting(now, patience)
    @wait.has_offer = true
  }
}

pub fn Losses.lose_chunk(edit self, chunk: ByteRange, now: Int, patience: Patience) {
  claim @offer_strikes(now) == (old self).offer_strikes(now)
  claim every offset: Int {
    @strikes(offset, now) <= (old self).strikes(offset, now) + Int(chunk.has(offset))
  }

  for range in @lost_more_than[prompt_repairs - 1].within(chunk) {
    @start_waiting(now, patience)
    @wait.bytes.add(range)
  }

  for count in reverse 1..prompt_repairs {
    for range in @lost_more_than[count - 1].within(chunk) { @lost_more_than[count].add(range) }
  }

  @lost_more_than[0].add(chunk)
}

pub fn Losses.forget_offer(edit self) { @offer_losses = 0 }

pub fn Losses.forget_chunk(edit self, chunk: ByteRange) {
  for edit bytes in @lost_more_than { bytes.remove(chunk) }
}

// The first missing byte has moved on, so any wait ends, and the next is a short one again.
pub fn Losses.note_progress(edit self) { (@wait.until, @fruitless_waits) = (Int.min_value(), 0) }

// Begins a wait, unless one is under way. The nth that's fruitless lasts up to n patiences.
fn Losses.start_waiting(edit self, now: Int, patience: Patience) {
  if @is_waiting(now) { return }
  @fruitless_waits += 1

  // Even with a patience of 0, the waits have to differ.
  step = max(patience, 1)
  length = i128(@rng.below(@fruitless_waits)) * i128(step) + i128(1 + @rng.below(step))
  @wait = Wait { until: i128(now) + length }
}

pub fn Losses.is_waiting(self, now: Int) -> Bool { i128(now) < @wait.until }

pub fn Losses.delays_offer(self, now: Int) -> Bool { @is_waiting(now) and @wait.has_offer }

// Returns the first run of bytes in this range that aren't waiting.
pub fn Losses.first_undelayed(self, range: ByteRange, now: Int) -> ByteRange? {
  if @is_waiting(now) { @wait.bytes.first_gap(range.start, range.end) } else { range }
}

pub spec fn Losses.delays(self, offset: Int, now: Int) -> Bool {
  @is_waiting(now) and @wait.bytes.has(offset)
}

// How near a byte is to waiting: its losses in a row up to 2, or 3 if it's waiting. These numbers
// are the rule's own, so that a slip in prompt_repairs would fail the proofs.
pub spec fn Losses.strikes(self, offset: Int, now: Int) -> Int {
  if @delays(offset, now) { return 3 }
  if @lost_more_than[1].has(offset) { 2 } else { Int(@lost_more_than[0].has(offset)) }
}

pub spec fn Losses.offer_strikes(self, now: Int) -> Int {
  if @delays_offer(now) { 3 } else { min(@offer_losses, 2) }
}

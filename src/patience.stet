// How long a timed sender gives a packet, or a fresh report, to arrive.

// The longest round trip that the caller expects, in the same unit as the times that they give.
pub type Patience = Int where it >= 0

// Two times can be further apart than an Int can say.
pub fn is_overdue(since: Int, now: Int, patience: Patience) -> Bool {
  i128(now) - i128(since) >= i128(patience)
}

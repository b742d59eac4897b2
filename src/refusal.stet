// Why a stream can't go ahead. Unlike ordinary trouble on the link, these are worth reporting.
import ./snapshot { Snapshot }

pub type Refusal = wrong_base | not_newer | busy | invalid | wrong_digest

Refusal is Shown {
  fn text(self) -> Text {
    match self {
      :wrong_base => "the stream's base isn't the snapshot that the receiver exposes"
      :not_newer => "the stream's target isn't newer than its base"
      :busy => "the receiver is building another snapshot that's at least as new"
      :invalid => "a packet has a sound checksum, but makes no sense for this stream"
      :wrong_digest => "what the stream built isn't the snapshot that it promised"
    }
  }
}

// Says why a receiver that exposes one snapshot, and may be building another, won't take a stream
// from base to target. Both ends ask this, so that a sender doesn't keep offering in vain.
pub fn of_stream(
  exposed: Snapshot,
  building: Snapshot?,
  base: Snapshot,
  target: Snapshot,
) -> Refusal? {
  if base != exposed { return :wrong_base }

  // If a receiver could go back, a late copy of an old stream would fit it again.
  if target.generation <= base.generation { return :not_newer }

  // A late offer of an abandoned stream mustn't cost the newer one its progress.
  if building is some(other) and other != target and other.generation >= target.generation {
    return :busy
  }

  none
}

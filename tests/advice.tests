// What docs/real-link.md tells a caller to do. Tests follow it, so keep the two in step.
import remap { Receiver, Report, Snapshot, Volume }

// Whether a snapshot that has been a sender's target may be dropped.
pub fn may_drop(snapshot: Snapshot, report: Report) -> Bool {
  snapshot.generation < report.exposed.generation
}

// A patience for a link that takes this long there and back.
pub fn patience_for(travel_time: Int, report_every: Int) -> Int { travel_time + report_every }

// A window for a link that carries this many bytes in one patience.
pub fn window_for(bytes_in_patience: Int) -> Int { 3 * bytes_in_patience }

// How many packets to let wait for the link, before asking a timed sender for no more.
pub const longest_queue = 1

// Whether to pass a report to `resume`. The reports have been the same for this long, counting from
// the last such call, and a packet takes a round trip to show in one.
pub fn should_resume(stalled_for: Int, round_trip: Int) -> Bool { stalled_for > round_trip }

// What to do before making a new sender, if one for the newest snapshot is refused as busy.
pub fn get_past_busy(edit standby: Receiver) { standby.abandon() }

// The other way past, from the sending side alone. Returns the snapshot to make a new sender for.
pub fn overtake(edit volume: Volume, report: Report) -> Snapshot {
  loop {
    snapshot = volume.take_snapshot()
    if snapshot.generation > (report.building?.target.generation else 0) { return snapshot }
  }
}

// What README.md tells a caller to do. Tests follow it, so keep the two in step.
import remap { Report, Snapshot }

// Whether a snapshot that has been a sender's target may be dropped.
pub fn may_drop(snapshot: Snapshot, report: Report) -> Bool {
  snapshot.generation < report.exposed.generation
}

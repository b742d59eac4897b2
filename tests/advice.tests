// What README.md tells a caller to do. Tests follow it, so keep the two in step.
import remap { Report, Snapshot }

// Whether a snapshot that the caller no longer wants to send may be dropped.
pub fn may_drop(snapshot: Snapshot, report: Report) -> Bool { snapshot != report.exposed }

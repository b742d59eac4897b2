// Replicates a volume's snapshots over a narrow and unreliable link, by sending only what changed.

pub module

import ./src/changes
import ./src/geometry
import ./src/packets
import ./src/ranges
import ./src/receiver
import ./src/refusal
import ./src/sender
import ./src/snapshot
import ./src/timed_sender
import ./src/volume
import ./src/patience
import ./src/progress

pub type Address = geometry.Address
pub type BlockCount = geometry.BlockCount
pub type BlockSize = geometry.BlockSize
pub type Geometry = geometry.Geometry
pub type RangeError = geometry.RangeError

pub type Snapshot = snapshot.Snapshot
pub type Volume = volume.Volume
pub type UnknownSnapshot = volume.UnknownSnapshot

pub type Comparison = volume.Comparison
pub type Change = changes.Change
pub type Action = changes.Action

pub type Sender = sender.Sender
pub type TimedSender = timed_sender.TimedSender
pub type Patience = patience.Patience
pub type PacketSize = packets.PacketSize
pub type Receiver = receiver.Receiver
pub type Window = packets.Window
pub type Outcome = receiver.Outcome
pub type Report = packets.Report
pub type Progress = progress.Progress
pub type ByteRange = ranges.ByteRange
pub type ReportSize = packets.ReportSize
pub type Refusal = refusal.Refusal

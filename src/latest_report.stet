// All that a timed sender keeps of the last report that it accepted, or was made from.
import ./packets { Chunk, Report, Window }
import ./patience { Patience, is_overdue }
import ./progress { Progress }
import ./route { Route }

pub data LatestReport {
  has_offer: Bool,     // Whether it shows the sender's stream being built.
  progress: Progress,  // What it shows of that stream, which is nothing if it lacks the offer.
  window: Window,
  handed_at: Int?,  // This is none if the sender was made from it.
}

pub fn LatestReport.new(report: Report, route: Route, handed_at: Int?) -> LatestReport {
  claim result.is_of(report, route) and result.handed_at == handed_at

  shown = route.progress_in(report)
  has_offer = shown is not none
  LatestReport {
    has_offer,
    progress: shown else route.no_progress(),
    window: report.window,
    handed_at,
  }
}

// Whether the sender was handed it less than a patience ago.
pub fn LatestReport.is_recent(self, now: Int, patience: Patience) -> Bool {
  @handed_at is some(time) and not is_overdue(time, now, patience)
}

// Whether another report of the same stream lacks the offer or a byte that this one shows.
pub fn LatestReport.is_ahead_of(self, report: Report) -> Bool {
  if not @has_offer { return false }
  other = report.building else return true
  other.target != @progress.target or other.is_behind(@progress)
}

// Whether this has just what a report says of the route's stream.
pub spec fn LatestReport.is_of(self, report: Report, route: Route) -> Bool {
  @window == report.window
    and if report.building is some(progress) and progress.target == route.offer().target {
      @has_offer and @progress == progress
    } else {
      not @has_offer and @progress.bytes_received == 0 and @progress.held == []
    }
}

// Whether the standby has room for all of a chunk, and isn't shown to have any of its bytes.
pub spec fn LatestReport.has_use_for(self, chunk: Chunk) -> Bool {
  end = chunk.offset + chunk.bytes.size
  end <= @progress.bytes_received + @window
    and every offset in chunk.offset..end { not @progress.shows(offset) }
}

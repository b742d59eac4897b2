// A link to a distant standby. It carries one packet a tick, and many are on their way at once, so
// every report is out of date when it arrives. A test drives the sender, and checks the record.
import remap { Outcome, Receiver, Refusal, Report }

// By default it's a satellite link.
pub data Link {
  trouble: Trouble = :nothing,
  delay: Int = 268,  // Each way.
  report_every: Int = 20,
}

// Packets are numbered as they enter the link, so the first offer is number 0.
pub type Trouble =
  | nothing
  | loses(Set<Int>)
  | loses_every(Int)
  | delays_every(Int)  // By 3 ticks.
  | fades(Fades)
  | repeats_reports(List<Int>)  // Each comes again this many ticks after it first did.

// In each period, the standby loses the packets that reach it for a while, and the reports that it
// makes for a while.
pub data Fades { period: Int, packets: Darkness, reports: Darkness }
pub data Darkness { from: Int, ticks: Int }

fn Darkness.has(self, tick: Int, period: Int) -> Bool { (tick - @from).floor_mod(period) < @ticks }

// When a packet that enters the link at this tick arrives, or none if it's lost.
fn Link.packet_arrival(self, number: Int, tick: Int) -> Int? {
  on_time = tick + @delay
  match @trouble {
    :loses(lost) if lost.has(number) => none
    :loses_every(period) if (number + 1) % period == 0 => none
    :delays_every(period) if (number + 1) % period == 0 => on_time + 3
    :fades(fades) if fades.packets.has(on_time, fades.period) => none
    else => on_time
  }
}

// When the standby's report of this tick arrives, which may be never, or more than once.
fn Link.report_arrivals(self, tick: Int) -> List<Int> {
  if tick % @report_every != 0 { return [] }
  on_time = tick + @delay
  match @trouble {
    :fades(fades) if fades.reports.has(tick, fades.period) => []
    :repeats_reports(repeats) => [on_time] + repeats.map(lateness => on_time + lateness)
    else => [on_time]
  }
}

pub type Traffic {
  link: Link,
  tick: Int = -1,
  pub readonly queue: Deque<List<u8>> = Deque(),  // The packets that are waiting for the link.

  // What's on its way in each direction, by the tick at which it arrives.
  packets: Map<Int, List<List<u8>>> = Map(),
  reports: Map<Int, List<List<u8>>> = Map(),

  // How many packets were sent, and what the standby made of those that reached it.
  pub readonly packets_sent: Int = 0,
  pub readonly outcomes: List<Outcome> = [],
  pub readonly refusals: List<Refusal> = [],
  pub readonly published_at: Int? = none,
}

pub fn Traffic.new(link: Link) -> Traffic { Traffic { link } }

pub fn Traffic.send(edit self, take packet: List<u8>) {
  @queue.push_back(packet)
  @packets_sent += 1
}

// Goes on to the next tick, of which the first is 0, and returns the reports that reach the sender
// in it.
pub fn Traffic.advance(edit self, edit standby: Receiver) -> List<Report> {
  number = @packets_sent - @queue.size
  if @queue.pop_front() is some(packet) and @link.packet_arrival(number, @tick) is some(arrival) {
    @packets.get_or_insert(arrival, []).push(packet)
  }

  @tick += 1
  for packet in @packets.swap_remove(@tick) else [] { @receive(packet, edit standby) }
  for arrival in @link.report_arrivals(@tick) {
    @reports.get_or_insert(arrival, []).push(standby.report().encode())
  }

  arrived = @reports.swap_remove(@tick) else []
  arrived.map(packet => Report.decode(packet) else panic("it isn't damaged"))
}

fn Traffic.receive(edit self, packet: [u8], edit standby: Receiver) {
  outcome = standby.receive(packet) catch reason { return @refusals.push(reason) }
  if outcome is :published { @published_at = @tick }
  @outcomes.push(outcome)
}

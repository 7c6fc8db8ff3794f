// The whole table hears of a remark or a pass, so at full speed either would fill the outbox of a
// slow reader. A client who sends too many is never refused for it, but has to wait:
// - The line after a remark waits until `TalkAllowance.next_line_at`, which is under 0.6 seconds.
// - A pass itself waits until `pass_allowed_at`, which is about a second at most.
// `Lobby.run` asks both, and hands the connection a Wait.
import rate_limit { Bucket, BucketLimit }
import ./command { Command, Remark }

// Each of these rates is in bytes a second, and each burst in bytes.
const own_talk_rate = 500   // for each speaker. Nobody types that fast.
const fast_talk_rate = 500  // for a table to share, beyond that
const fast_talk_burst = 8 << 10
const turn_news_rate = 4000  // for each reader
const turn_news_burst = 16_000

const said_line_overhead = 25  // the most bytes that a `said:` line adds to a remark
const turn_time_kept = 500ms   // A pass that waited to the end of its turn could cost a seat.

// Nothing more of a client's is run until this time, though they still get their news. If a command
// is held, it's then tried again before another line is read.
pub data Wait { until: MonotonicTime, held: Command? = none }

fn time_for(size: Int, rate: Int) -> Duration { 1s * size / rate }

// What's left to a table of talk that's faster than its speaker's own rate, such as a paste. The
// table keeps it, since a stranger could use a new connection each time.
pub type TalkAllowance { bytes: Bucket }

const fast_talk_limit = BucketLimit { n: fast_talk_rate, per: 1s, burst: fast_talk_burst }

pub fn TalkAllowance.new(now: MonotonicTime) -> TalkAllowance {
  TalkAllowance { bytes: Bucket.full(fast_talk_limit, now) }
}

// When the line after this remark may be read. A remark's time counts from the line before it, so
// one that was typed by hand has already had its time. A faster one is paid for from the allowance,
// or else by waiting.
pub fn TalkAllowance.next_line_at(
  edit self,
  remark: Remark,
  previous_line: MonotonicTime,
  now: MonotonicTime,
) -> MonotonicTime {
  claim never panics

  size = remark.size + said_line_overhead
  due = previous_line + time_for(size, own_talk_rate)
  if due <= now { return now }
  decision = @bytes.try_take_many(fast_talk_limit, now, size) catch _ { return due }
  if decision is :allowed { now } else { due }
}

// How far behind a reader would be with the news of turns, on a line of just `turn_news_rate`.
pub type Backlog { caught_up_at: MonotonicTime }

pub fn Backlog.new() -> Backlog { Backlog { caught_up_at: MonotonicTime.distant_past() } }

pub fn Backlog.add(edit self, size: Int, now: MonotonicTime) {
  @caught_up_at = max(@caught_up_at, now) + time_for(size, turn_news_rate)
}

// Riders can pass to each other for ever, and one pass can be followed by 4 KB of passes that the
// server makes. So a pass waits until nobody at the table is more than a burst behind.
pub fn pass_allowed_at(readers: [Backlog], turn_ends: MonotonicTime) -> MonotonicTime {
  caught_up_at =
    readers.map(reader => reader.caught_up_at).max() else panic("the passer is a reader")
  min(caught_up_at - time_for(turn_news_burst, turn_news_rate), turn_ends - turn_time_kept)
}

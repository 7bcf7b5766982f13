// How fast the cutter is fed, and how long its passes over a stock take.
import ./job { Job, Stock }
import ./units { Speed }

// A job's ranges allow no more than these.
const fastest_feed = 100_000_000_000
const most_passes = 10_000_000

pub type FeedRate = Int where 1 <= it <= fastest_feed
pub type PassCount = Int where 1 <= it <= most_passes  // Across a stock, or down through it.

// In mm/min.
pub fn feed(job: Job, rpm: Speed) -> F64 {
  job.cut.feed_per_tooth_mm * F64(job.cutter.teeth) * F64(rpm)
}

// Rounds down, since any faster could overload the motor. But a product that ought to be whole can
// come out a few bits short, as 0.15 × 3 × 24000 does.
pub fn whole_feed(job: Job, rpm: Speed) -> Int {
  (feed(job, rpm) * (1.0 + 4.0 * F64.epsilon())).floor().to_int(0, fastest_feed)
    else panic("a job's ranges limit its feed")
}

// A time is a number of milliseconds divided by a feed. So two that differ at all differ by a tick
// or more, and they compare exactly. Multiplying each by the other's feed could overflow an i128.
const ticks_per_ms = i128(fastest_feed) * fastest_feed

pub data Time { ms: i128, ticks: i128 }
pub Time is Ordered

// The time in milliseconds, multiplied by the feed to keep it whole.
pub spec fn ms_by_feed(stock: Stock, across: Int, levels: Int, rate: Int) -> Int {
  if stock.zigzag {
    levels * (across * 60 * stock.length_mm.units + stock.return_s.units * rate)
  } else {
    across * levels * (60 * stock.length_mm.units + stock.return_s.units * rate)
  }
}

spec fn Time.in_ticks(self) -> Int { @ms * ticks_per_ms + @ticks }

spec fn is_rounded_down(ticks: Int, total: Int, rate: Int) -> Bool {
  ticks * rate <= total * ticks_per_ms < (ticks + 1) * rate
}

pub fn time(stock: Stock, across: PassCount, levels: PassCount, rate: FeedRate) -> Time {
  claim 0 <= result.ticks < ticks_per_ms
  claim is_rounded_down(result.in_ticks(), ms_by_feed(stock, across, levels, rate), rate)

  passes = i128(across) * levels
  returns = if stock.zigzag { i128(levels) } else { passes }
  total = passes * 60 * stock.length_mm.units + returns * stock.return_s.units * rate
  Time { ms: total / rate, ticks: total % rate * ticks_per_ms / rate }
}

// A zigzag saves only the returns within a level, and none of the cutting.
pub proof fn zigzag_saves_only_returns(
  stock: Stock,
  across: PassCount,
  levels: PassCount,
  rate: FeedRate,
) {
  claim if across == 1 or stock.return_s == 0 {
    time(Stock { ..stock, zigzag: true }, across, levels, rate)
      == time(Stock { ..stock, zigzag: false }, across, levels, rate)
  }
}

pub proof fn compares_exactly(
  stock: Stock,
  a_across: PassCount,
  a_levels: PassCount,
  a_rate: FeedRate,
  b_across: PassCount,
  b_levels: PassCount,
  b_rate: FeedRate,
) {
  claim (time(stock, a_across, a_levels, a_rate) < time(stock, b_across, b_levels, b_rate))
    == (ms_by_feed(stock, a_across, a_levels, a_rate) * b_rate
      < ms_by_feed(stock, b_across, b_levels, b_rate) * a_rate)

  ticks_keep_order(
    time(stock, a_across, a_levels, a_rate).in_ticks(),
    ms_by_feed(stock, a_across, a_levels, a_rate),
    a_rate,
    time(stock, b_across, b_levels, b_rate).in_ticks(),
    ms_by_feed(stock, b_across, b_levels, b_rate),
    b_rate,
  )
}

proof fn ticks_keep_order(a_ticks: Int, a: Int, a_rate: Int, b_ticks: Int, b: Int, b_rate: Int) {
  require 1 <= a_rate <= fastest_feed, is_rounded_down(a_ticks, a, a_rate)
  require 1 <= b_rate <= fastest_feed, is_rounded_down(b_ticks, b, b_rate)

  claim (a_ticks < b_ticks) == (a * b_rate < b * a_rate)

  spec both = a_rate * b_rate
  prove a_ticks * both <= a * b_rate * ticks_per_ms < (a_ticks + 1) * both
  prove b_ticks * both <= b * a_rate * ticks_per_ms < (b_ticks + 1) * both
}

// Rounds up to a tenth.
pub fn Time.in_seconds(self) -> Text {
  started_ms = if @ticks > 0 { @ms + 1 } else { @ms }
  tenths = (started_ms + 99) / 100
  "{tenths / 10}.{tenths % 10}"
}

// Slows down lines that come too fast, so that a flood can't fill the other players' outboxes.
import rate_limit { Bucket, BucketLimit }

const line_pace = BucketLimit { n: 10, per: 1s, burst: 50 }

// The line can be tried again after `delay`.
pub data TooSoon { delay: Duration }

pub type Allowance { lines: Bucket }

pub fn Allowance.new() -> Allowance {
  Allowance { lines: Bucket.full(line_pace, Clock.monotonic()) }
}

pub fn Allowance.spend(edit self) fails TooSoon {
  if @lines.try_take(line_pace, Clock.monotonic()) is :wait(delay) { fail TooSoon { delay } }
}

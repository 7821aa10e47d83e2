// A stretch of time that includes both of its ends.
import time

pub data Period { start: Moment, end: Moment }

pub fn Period.duration(self) -> Duration { @end - @start }

pub fn Period.overlaps(self, other: Period) -> Bool { @start <= other.end and other.start <= @end }

// The time between two periods, which is 0 if they overlap.
pub fn Period.time_apart(self, other: Period) -> Duration {
  max(max(other.start - @end, @start - other.end), 0s)
}

pub fn Period.widened(self, margin: Duration) -> Period {
  Period { start: @start - margin, end: @end + margin }
}

// The moment that is `part` out of `whole` of the way through.
pub fn Period.moment_at(self, part: Int, whole: Int) -> Moment {
  require 0 <= part <= whole
  claim if @start <= @end { @start <= result <= @end }
  claim if @start <= @end {
    (result - @start).micros() == share_of(@duration().micros(), part, whole)
  }

  if part == 0 { return @start }
  elapsed =
    @duration().micros().mul_div(part, whole, :down) else panic("a part is within the whole")
  @start + elapsed * 1us
}

pub spec fn share_of(amount: Int, part: Int, whole: Int) -> Int {
  if whole <= 0 { 0 } else { amount * part / whole }
}

pub proof fn share_grows(amount: Int, part: Int, more: Int, whole: Int) {
  claim if amount >= 0 and 0 <= part <= more {
    share_of(amount, part, whole) <= share_of(amount, more, whole)
  }
}

// A time in UTC, to the second, such as 2027-01-05T03:00:00Z.
pub fn stamp(moment: Moment) -> Text { "{time.format(moment).cut('.').0}Z" }

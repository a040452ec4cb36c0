// Times and lengths. Their ranges are far wider than any harbor needs, and keep sums from
// overflowing, here and in C.
import time

const minutes_per_day = 1440
const days_before_1970 = 719_528

// Minutes since the start of the year 0, on the tide table's clock, up to the end of 9999.
pub type Minute = Int where 0 <= it <= 5_259_491_999

// A length of time, in minutes.
pub type Span = Int where 1 <= it <= minutes_per_day

pub type Meters = Decimal(2)

// A height above the chart's datum, or a change in one.
pub type Height = Meters where -1000 <= it <= 1000

// A distance below the surface, such as a draft.
pub type Depth = Meters where 0 <= it <= 1000

// Reads a time such as "2027-01-07 06:30".
pub fn parse_minute(text: Str) -> Minute? {
  (day, rest) = text.cut(' ')
  date = try time.Date.parse(day)
  clock = try time.TimeOfDay.parse(try rest)
  if clock.second != 0 or clock.ms != 0 { return none }
  (date.day_number() + days_before_1970) * minutes_per_day + clock.hour * 60 + clock.minute
}

pub fn date_text(minute: Minute) -> Text {
  "{time.Date.from_day_number(minute / minutes_per_day - days_before_1970)}"
}

pub fn clock_text(minute: Minute) -> Text {
  "{(minute % minutes_per_day / 60).zero_pad(2)}:{(minute % 60).zero_pad(2)}"
}

pub fn minute_text(minute: Minute) -> Text { "{date_text(minute)} {clock_text(minute)}" }

// Writes 125 minutes as "2h05".
pub fn duration_text(minutes: Size) -> Text { "{minutes / 60}h{(minutes % 60).zero_pad(2)}" }

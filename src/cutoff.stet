// The moment that late times are pulled back to.
import time { Timestamp }
import ./times { Time }

// Whole seconds since 1970, up to the end of the year 9999. Most archives keep nothing finer.
type Seconds = Int where 0 <= it <= 253_402_300_799

pub type Cutoff { seconds: Seconds }

pub fn Cutoff.time(self) -> Time { i128(@seconds) * times.second }

// Reads seconds since 1970, as SOURCE_DATE_EPOCH has them, or a time in RFC 3339 form.
pub fn parse(text: Str) -> Cutoff? {
  if text.parse_digits(10) is some(number) { return Cutoff { seconds: try Seconds.of(number) } }

  timestamp = Timestamp.parse(text) catch _ { return none }
  (seconds, nanos) = timestamp.to_parts()
  if nanos != 0 { return none }
  Cutoff { seconds: try Seconds.of(seconds) }
}

pub Cutoff is Shown, FromText {
  misfit = "must be a whole second from 1970 on, as in 1700000000 or 2023-11-14T22:13:20Z"
  fn text(self) -> Text { "{@seconds}" }
  fn read(text: Str) -> Cutoff? { parse(text) }
}

test parse {
  "0"                         => Cutoff { seconds: 0 }
  "1700000000"                => Cutoff { seconds: 1_700_000_000 }
  "2023-11-14T23:13:20+01:00" => Cutoff { seconds: 1_700_000_000 }
  "2023-11-14T22:13:20.5Z"    => none
  "1969-12-31T23:59:59Z"      => none
  "1700000000000"             => none
  "-1"                        => none
  ""                          => none
}

// File times, as numbers that can be compared and subtracted.
import system { FileTime }
import time { Timestamp }

// Nanoseconds since 1970. An Int would end in the year 2262, and a disk can hold later times.
pub type Time = i128

pub const second = 1_000_000_000

pub fn of(time: FileTime) -> Time { i128(time.seconds) * second + time.subsecond_nanos }

pub fn to_file_time(time: Time) -> FileTime {
  FileTime.from_seconds(Int(time.floor_div(second)), Int(time.floor_mod(second)))
}

// Writes a time in RFC 3339 form, or as @SECONDS if it's outside the years 0 to 9999.
pub fn text(time: Time) -> Text {
  parts = to_file_time(time)
  if Timestamp.from_stand_in((parts.seconds, parts.subsecond_nanos)) is some(timestamp) {
    return timestamp.text()
  }

  sign = if time < 0 { "-" } else { "" }
  "@{sign}{time.abs() / second}.{Int(time.abs() % second).zero_pad(9)}"
}

test text {
  0                                   => "1970-01-01T00:00:00Z"
  -1                                  => "1969-12-31T23:59:59.999999999Z"
  1_700_000_000_500_000_000           => "2023-11-14T22:13:20.5Z"
  i128(300_000_000_000) * second      => "@300000000000.000000000"
  i128(-300_000_000_000) * second - 1 => "@-300000000000.000000001"
}

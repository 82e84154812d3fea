// Parses a line of the feed, such as `2027-01-06T07:00:01.250Z,steam_pressure,11.2`.
import time
import ./limit { Sample, parse_value }

pub data Reading { sensor: Str, sample: Sample }

// Why a line was skipped.
pub table Problem | message: Str {
  not_text        | "it isn't UTF-8"
  wrong_shape     | "it isn't time,sensor,value"
  bad_time        | "its time isn't RFC 3339 or Unix seconds"
  bad_value       | "its value isn't a number"
}

// Returns none for a blank line, a comment or a heading.
pub fn parse(line: [u8]) -> Reading? {
  text = (line.utf8() else fail Problem.not_text).trim_prefix("\u{feff}").trim()
  if text.is_empty() or text.starts_with("#") { return none }

  (stamp, some(rest)) = text.cut(',') else fail Problem.wrong_shape
  (sensor, some(number)) = rest.cut(',') else fail Problem.wrong_shape
  if stamp.trim().equals_no_case_ascii("time") { return none }

  at = time.parse(stamp.trim()) else parse_unix_time(stamp.trim()) else fail Problem.bad_time
  value = parse_value(number.trim()) else fail Problem.bad_value
  Reading { sensor: sensor.trim(), sample: Sample { at, value } }
}

// It has nine places, as `date +%s.%N` does.
type UnixSeconds = Decimal(9)

// A float would round, and could turn a tie into an order.
fn parse_unix_time(text: Str) -> Moment? {
  seconds = try UnixSeconds.read(text)
  Moment.epoch() + seconds.units.floor_div(1000) * 1us
}

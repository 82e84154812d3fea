// Short ways to write times and readings in tests.
import ./limit { Limit, Sample, Value }

// The time that is this many seconds after 2027-01-06 07:00:00 UTC.
pub fn second(count: Int) -> Moment { Moment.from_seconds(1_799_218_800) + count * 1s }

pub fn sample(at: Int, value: Value) -> Sample { Sample { at: second(at), value } }

// Trips above 10, and recovers at 8.
pub fn high_limit(delay: Duration = 0s) -> Limit {
  Limit { direction: :above, level: 10.0, recovery: 8.0, delay }
}

// Whether a sensor has gone silent.
part of sensor

fn Delivery.time_since(self, now: Now) -> Duration { now.monotonic - @received }

// Returns how old the reading is at least, by whichever clock says more.
pub fn Delivery.age(self, now: Now) -> Duration { max(now.date - @sample.at, @time_since(now)) }

// Returns true unless the newest reading was both measured and received within the stale time.
pub fn Sensor.is_stale(self, now: Now) -> Bool {
  claim result == match @newest {
    none => true
    some(newest) => now.monotonic - newest.received > @spec.stale_after
      or (now.date - newest.sample.at).abs() > @spec.stale_after
  }

  newest = @newest else return true

  // If the reading is now too far ahead to believe, the panel's clock has been set back.
  newest.age(now) > @spec.stale_after or newest.sample.at - now.date > @spec.stale_after
}

// If nothing new has arrived for the stale time, returns what the sensor's own clock should say by
// now. Old readings that are still arriving, as from a backlog, are stale but not silent.
pub fn Sensor.silent_until(self, now: Now) -> Moment? {
  newest = try @newest
  silence = now.monotonic - max(newest.received, @listening_since)
  if silence > @spec.stale_after { newest.sample.at + silence } else { none }
}

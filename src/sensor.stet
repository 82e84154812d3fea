// One sensor's readings in the order that they were measured, and whether it has gone silent.
import ./layout { SensorSpec }
import ./limit { Sample }

// The reading that was measured last, and when the panel first got one that recent.
pub data Newest { sample: Sample, received: Moment }

pub type Sensor {
  pub readonly spec: SensorSpec,
  pub readonly newest: Newest? = none,
  pub readonly samples: List<Sample> = [],
}

pub type Arrival =
  | newest
  // It was measured before the newest, and now has this position in `samples`.
  | late(Size)
  | repeated
  // It's dated too far ahead to believe, and was left out.
  | from_future

pub fn Sensor.new(take spec: SensorSpec) -> Sensor { Sensor { spec } }

pub fn Sensor.record(edit self, sample: Sample, now: Moment) -> Arrival {
  // Only a newer measurement can bring a stale sensor back.
  claim if (old self).is_stale(now) and not @is_stale(now) {
    result == :newest and (old @newest)?.sample.at != sample.at
  }

  if sample.at - now > @spec.stale_after { return :from_future }

  var received = now
  if @newest is some(newest) {
    if sample.at < newest.sample.at { return @record_late(sample) }
    if sample == newest.sample { return :repeated }
    if sample.at == newest.sample.at { received = newest.received }
  }

  @newest = Newest { sample, received }
  @samples.push(sample)
  :newest
}

fn Sensor.record_late(edit self, sample: Sample) -> Arrival {
  start = @samples.partition_point(known => known.at < sample.at)
  end = start + @samples[start..].partition_point(known => known.at == sample.at)
  if @samples[start..end].has(sample) { return :repeated }
  @samples.insert(end, sample)
  :late(end)
}

// Returns true unless the newest reading was both measured and received within the stale time.
pub fn Sensor.is_stale(self, now: Moment) -> Bool {
  claim result == match @newest {
    none => true
    some(newest) => now - newest.sample.at > @spec.stale_after
      or now - newest.received > @spec.stale_after
      or (now < newest.sample.at and now < newest.received)
  }

  newest = @newest else return true

  // A negative age means that the panel's clock was set back, so the true age is unknown.
  age = now - min(newest.sample.at, newest.received)
  age < 0s or age > @spec.stale_after
}

// If nothing new has arrived for the stale time, returns what the sensor's own clock should say by
// now. Old readings that are still arriving, as from a backlog, are stale but not silent.
pub fn Sensor.silent_until(self, now: Moment) -> Moment? {
  newest = try @newest
  silence = max(now - newest.received, newest.received - now)
  if silence > @spec.stale_after { newest.sample.at + silence } else { none }
}

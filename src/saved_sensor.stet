// What a logbook keeps of a sensor.
part of sensor

// The monotonic clock starts afresh at a restart, so in place of the time at which the newest
// reading arrived, this has the `silence` since then. `unsettled` has the late readings that were
// still settling.
pub data SavedSensor {
  samples: List<Sample> = [],
  newest: Sample? = none,
  silence: Duration = 0s,
  out_of_step: Value? = none,
  unsettled: List<Sample> = [],
  trim_at_size: Int = min_trim_size,
  rereading: List<Sample> = [],
}

// Returns how many of the first samples haven't changed since the last call.
pub fn Sensor.take_unchanged(edit self) -> Size { replace(edit @unchanged, @samples.size) }

// It leaves out the first `skipped` samples.
pub fn Sensor.saved(self, now: Now, skipped: Size) -> SavedSensor {
  SavedSensor {
    samples: copy @samples[skipped..],
    newest: @newest?.sample,
    silence: @newest.map(newest => newest.time_since(now)) else 0s,
    out_of_step: @out_of_step,
    unsettled: @late.settling(),
    trim_at_size: @trim_at_size,
    rereading: @rereading.saved(),
  }
}

// It has only the readings around these times, which have to be in order.
pub fn Sensor.excerpt(self, times: [Moment], now: Now) -> SavedSensor {
  SavedSensor { ..@saved(now, @samples.size), samples: @samples_around(times), unsettled: [] }
}

pub fn Sensor.restored(
  take spec: SensorSpec,
  saved: SavedSensor,
  time_stopped: Duration,
  now: Now,
) -> Sensor {
  require if saved.newest is some(newest) { newest.at >= earliest_date }
  require every sample in saved.samples { sample.at >= earliest_date }

  received = now.monotonic - (saved.silence + time_stopped)
  Sensor {
    spec,
    newest: saved.newest.map(sample => Delivery { sample, received }),
    samples: saved.samples,
    out_of_step: saved.out_of_step,
    late: LateReadings.restored(saved.unsettled, now.monotonic),
    trim_at_size: saved.trim_at_size,
    rereading: Rereading.restored(saved.rereading),
    listening_since: now.monotonic,
  }
}

// What one tile remembers: whether its limit is crossed, and each alarm that it has raised. It goes
// by measurement time alone, so a backlog of readings gives the same alarms as a live feed.
import bytes { Bytes }
import ./limit { Limit, Sample }
import ./spans { Spans }

// `crossing` is the first reading beyond the limit, and not the one that ended the delay.
// An alarm is set aside if it was still lit when the operator started a new sequence.
pub data Alarm {
  crossing: Sample,
  recovery: Sample? = none,
  acknowledged: Moment? = none,
  // The latest crossing on the panel when this was acknowledged. If the sensors' clocks are ahead
  // of the panel's, only this shows that the alarm was still visible then.
  outlasted: Moment? = none,
  is_set_aside: Bool = false,
  // The reading that first cleared it, if it has since resumed.
  first_recovery: Sample? = none,
} where not is_set_aside or acknowledged is not none

pub spec fn Alarm.is_visible(self) -> Bool { @recovery is none or @acknowledged is none }

// Returns when the alarm had both cleared and been acknowledged, or none if it's still visible.
pub fn Alarm.finished_at(self) -> Moment? {
  claim (result is none) == @is_visible()
  claim if result is some(time) {
    times = [@recovery?.at, @acknowledged, @outlasted]
    times.has(time) and times.all(other => (other else time) <= time)
  }

  finished = max((try @recovery).at, try @acknowledged)
  max(finished, @outlasted else finished)
}

// A tile's alarms go by their first readings, so one has a new id if its crossing is moved earlier.
pub data AlarmId { crossed_at: Moment, value_bits: u64 }

pub fn Alarm.id(self) -> AlarmId {
  AlarmId { crossed_at: @crossing.at, value_bits: @crossing.value.bits() }
}

fn Alarm.acknowledge(edit self, shown: Set<AlarmId>, now: Moment, latest_crossing: Moment?) {
  if @acknowledged is none and shown.has(@id()) {
    (@acknowledged, @outlasted) = (now, latest_crossing)
  }
}

fn Alarm.backdate(edit self, crossing: Sample) {
  if crossing.at < @crossing.at { @crossing = crossing }
}

fn Alarm.resumed(self) -> Alarm {
  Alarm { ..self, recovery: none, first_recovery: @first_recovery else @recovery }
}

fn Alarm.has_cleared_by(self, time: Moment) -> Bool {
  @recovery is some(recovery) and recovery.at <= time
}

// An alarm that clears at the time of its crossing covers no time, so only its recovery can show
// that it's the same as another.
fn Alarm.overlaps(self, other: Alarm) -> Bool {
  @recovery == other.recovery
    or @first_recovery == other.recovery
    or (not @has_cleared_by(other.crossing.at) and not other.has_cleared_by(@crossing.at))
}

pub type Condition = normal | delaying(crossing: Sample) | tripped(Alarm)

pub type Lamp =
  | dark
  | flashing  // The trouble lasts, and hasn't been acknowledged.
  | steady    // The trouble lasts, and has been acknowledged.
  | passed    // The trouble is over, and hasn't been acknowledged.

// A tile can trip again before anyone has looked, so `cleared` keeps each of its earlier alarms.
pub type Latch {
  pub readonly limit: Limit,
  pub readonly condition: Condition = :normal,
  pub readonly cleared: List<Alarm> = [],
  // From the crossing to the recovery of every alarm that has cleared. This outlasts the alarms, so
  // that a late or resent reading can't bring back one that's been forgotten.
  past_trouble: Spans = Spans.new(),
  // No alarm that has cleared crossed later than this.
  last_crossed_at: Moment? = none,
  // The last alarm can still resume once it has been dropped from `cleared`, so it's kept here.
  forgotten: Alarm? = none,
  // The time of the sensor's newest reading when the tile was added or its limit was edited.
  judged_from: Moment? = none,
}
  // An alarm has a recovery exactly when it has cleared.
  claim if @condition is :tripped(alarm) { alarm.recovery is none }
  claim every alarm in @cleared { alarm.recovery is not none }

  claim every alarm in @cleared { @last_crossed_at is some(last) and alarm.crossing.at <= last }
  claim if @forgotten is some(alarm) { alarm.acknowledged is not none }

  claim every method { identical(@limit, old @limit) }

  // Only the operator can acknowledge an alarm, and only a reading can clear one.
  claim every method except [acknowledge] {
    if (old self).needs_acknowledging() { @needs_acknowledging() }
  }

  claim every method except [read] {
    if (old self).is_tripped() { @is_tripped() }
  }

pub Latch is Bytes

pub fn Latch.new(limit: Limit) -> Latch { Latch { limit } }

// Returns a latch with the same alarms, which judges by this limit from the newest reading on.
pub fn Latch.with_limit(self, limit: Limit, newest: Sample?) -> Latch {
  claim identical(result.limit, limit)
  claim if @needs_acknowledging() { result.needs_acknowledging() }
  claim if @is_tripped() {
    result.is_tripped() == not (newest is some(sample) and limit.is_recovered_by(sample.value))
  }

  condition: Condition = if @is_tripped() { @condition } else { :normal }
  var latch = Latch { ..self, limit, condition, judged_from: newest?.at }
  if newest is some(sample) { latch.read(sample) }
  latch
}

pub fn Latch.is_tripped(self) -> Bool { @condition is :tripped(_) }

// Returns the reading that began the delay that's running, or the alarm that lasts.
fn Latch.crossing(self) -> Sample? {
  match @condition {
    :normal => none
    :delaying(crossing) | :tripped(Alarm { crossing, .. }) => crossing
  }
}

pub fn Latch.needs_acknowledging(self) -> Bool {
  (@condition is :tripped(alarm) and alarm.acknowledged is none)
    or @cleared.any(earlier => earlier.acknowledged is none)
}

// A quick test, which looks only at the lasting alarm and the last to clear. So it may miss one
// that needs acknowledging, but finds no other.
pub fn Latch.plainly_needs_acknowledging(self) -> Bool {
  claim if result { @needs_acknowledging() }

  (@condition is :tripped(alarm) and alarm.acknowledged is none)
    or (@cleared.last() is some(last) and last.acknowledged is none)
}

// Returns false if this newest reading would raise no new alarm.
pub fn Latch.may_raise_alarm(self, sample: Sample) -> Bool {
  match @condition {
    :normal => @limit.delay == 0s and @limit.is_crossed_by(sample.value)
    :delaying(crossing) => sample.at - crossing.at >= @limit.delay
    :tripped(_) => false
  }
}

// Returns true if this newest reading would clear an alarm that has been acknowledged.
pub fn Latch.would_finish_alarm(self, sample: Sample) -> Bool {
  @condition is :tripped(alarm)
    and alarm.acknowledged is not none
    and @limit.is_recovered_by(sample.value)
}

pub fn Latch.lamp(self) -> Lamp {
  // A tile is dark only when all of its alarms have both cleared and been acknowledged.
  claim (result == :dark) == (not @is_tripped() and @cleared.all(a => a.acknowledged is not none))
  claim (result == :dark) == not @remembered().any(alarm => alarm.is_visible())
  claim (result is :flashing | :steady) == @is_tripped()
  claim (result is :flashing | :passed) == @needs_acknowledging()

  match (@is_tripped(), @needs_acknowledging()) {
    (true, true) => :flashing
    (true, false) => :steady
    (false, true) => :passed
    (false, false) => :dark
  }
}

// The tile's alarms, as claims name them.
pub spec fn Latch.remembered(self) -> [Alarm] {
  if @condition is :tripped(alarm) { @cleared + [alarm] } else { @cleared }
}

pub fn Latch.alarms(self) -> List<Alarm> {
  claim identical(result, @remembered())

  if @condition is :tripped(alarm) { @cleared + [alarm] } else { @cleared }
}

spec fn Latch.has_cleared_alarm_from(self, time: Moment) -> Bool {
  @forgotten?.crossing.at == time or any alarm in @cleared { alarm.crossing.at == time }
}

// Returns true if an alarm that crossed at this time is lasting again, with the same first reading
// and acknowledgment, and the tile has the same alarms besides.
spec fn Latch.has_resumed(self, time: Moment, before: Latch) -> Bool {
  :tripped(alarm) = @condition else return false
  is_from_cleared = any i, known in before.cleared {
    identical(alarm, known.resumed())
      and identical(@cleared, before.cleared[..i] + before.cleared[i + 1..])
  }

  is_from_forgotten = before.forgotten is some(known)
    and identical(alarm, known.resumed())
    and identical(@cleared, before.cleared)
    and every other in @cleared { other.crossing.at != time }

  alarm.crossing.at == time and (is_from_cleared or is_from_forgotten)
}

// Takes the sensor's newest reading.
pub fn Latch.read(edit self, sample: Sample) {
  // A crossing with the time of an earlier alarm's resumes that one, and raises no second.
  spec resumes = old @condition is :normal
    and (old @limit).is_crossed_by(sample.value)
    and (old self).has_cleared_alarm_from(sample.at)

  claim if resumes { @has_resumed(sample.at, old self) }

  // An alarm clears at the recovery level, and only there.
  claim if (old self).is_tripped() { @is_tripped() == not @limit.is_recovered_by(sample.value) }

  // It keeps its crossing and its acknowledgment, whether or not it clears.
  claim if old @condition is :tripped(alarm) {
    if @is_tripped() {
      @condition == old @condition and @cleared == old @cleared
    } else {
      @cleared == old @cleared + [Alarm { ..alarm, recovery: sample }]
    }
  }

  // However a crossing that outlasts the delay ends, the operator is told of it.
  claim if old @condition is :delaying(crossing) and sample.at - crossing.at > @limit.delay {
    if @limit.is_recovered_by(sample.value) {
      @condition == :normal and @cleared == old @cleared + [Alarm { crossing, recovery: sample }]
    } else {
      @condition == :tripped(Alarm { crossing })
    }
  }

  claim @limit.is_recovered_by(sample.value) or resumes or @cleared == old @cleared

  // A crossing that lasts for the delay raises an alarm, which is dated from the crossing.
  claim if old @condition is :delaying(crossing) and @limit.is_crossed_by(sample.value) {
    @condition
      == if sample.at - crossing.at >= @limit.delay {
        :tripped(Alarm { crossing })
      } else {
        :delaying(crossing)
      }
  }

  claim if old @condition is :normal and @limit.is_crossed_by(sample.value) and not resumes {
    @condition
      == if @limit.delay == 0s { :tripped(Alarm { crossing: sample }) } else { :delaying(sample) }
  }

  // A shorter blip leaves no trace, and nor does a reading that's within the limit.
  claim if not @limit.is_crossed_by(sample.value) and match old @condition {
    :normal => true
    :delaying(crossing) => sample.at - crossing.at <= @limit.delay
    :tripped(_) => false
  } {
    @condition == :normal and @cleared == old @cleared
  }

  is_crossed = @limit.is_crossed_by(sample.value)
  if @condition is :normal and is_crossed { @cross(sample) }

  if @condition is :delaying(crossing) {
    // A value holds until the next reading, so the crossing has lasted until now even if this
    // reading ends it.
    lasted = sample.at - crossing.at
    if lasted > @limit.delay or (is_crossed and lasted == @limit.delay) {
      @condition = :tripped(Alarm { crossing })
    } else if not is_crossed {
      @condition = :normal
    }
  }

  if @condition is :tripped(alarm) and @limit.is_recovered_by(sample.value) {
    @past_trouble.add(alarm.crossing.at, sample.at)
    @push_cleared(Alarm { ..alarm, recovery: sample })
    @condition = :normal
  }
}

// Resumes the alarm that crossed at this reading's time, or else starts the delay.
fn Latch.cross(edit self, sample: Sample) {
  proved require @condition is :normal

  // This spares a search through every alarm at each crossing.
  may_be_known = @last_crossed_at is some(last) and sample.at <= last
  if may_be_known
      and @cleared.find_last_where(known => known.crossing.at == sample.at) is some(position) {
    @condition = :tripped(@cleared.remove(position).resumed())
  } else if @forgotten is some(known) and known.crossing.at == sample.at {
    @condition = :tripped(known.resumed())
    @forgotten = none
  } else {
    @condition = :delaying(sample)
  }
}

fn Latch.push_cleared(edit self, alarm: Alarm) {
  proved require alarm.recovery is not none

  @last_crossed_at = max(alarm.crossing.at, @last_crossed_at else alarm.crossing.at)
  @cleared.push(alarm)
}

// Takes note of a reading that arrived after newer ones, and is at `index` among all of the
// sensor's readings. If it shows that the crossing was broken, the delay starts again from the next
// one.
pub fn Latch.interrupt_delay(edit self, samples: [Sample], index: Size) {
  require index + 1 < samples.size

  claim identical(@cleared, old @cleared)
  claim identical(@condition, match old @condition {
    :delaying(crossing)
      if crossing.at <= samples[index].at and not @limit.is_crossed_by(samples[index].value) =>
        :delaying(samples[index + 1])
    else => old @condition
  })

  late = samples[index]
  if @condition is :delaying(crossing)
      and crossing.at <= late.at
      and not @limit.is_crossed_by(late.value) {
    @condition = :delaying(samples[index + 1])
  }
}

// Returns true if this is the same alarm as before, though it may have begun earlier.
spec fn Alarm.continues(self, before: Alarm) -> Bool {
  identical(self, before)
    or (@crossing.at < before.crossing.at
      and identical(self, Alarm { ..before, crossing: @crossing }))
}

// Returns true if no alarm has been cleared, acknowledged or withdrawn, no delay has been dropped,
// and no crossing has moved later.
pub spec fn Latch.takes_nothing_back(self, before: Latch) -> Bool {
  @cleared.size >= before.cleared.size
    and (every i, known in before.cleared { @cleared[i].continues(known) })
    and match before.condition {
      :normal => true
      :delaying(known) => @crossing() is some(crossing) and crossing.at <= known.at
      :tripped(known) => @condition is :tripped(alarm) and alarm.continues(known)
    }
}

// Judges such a late reading among its neighbors. It may raise an alarm or show that one began
// earlier, but it never takes one back. Returns how many readings from `index` on that settles.
pub fn Latch.read_late(edit self, samples: [Sample], index: Size) -> Size {
  require index < samples.size

  claim @takes_nothing_back(old self)
  claim if not @limit.is_crossed_by(samples[index].value) { identical(self, old self) }

  // Any alarm that it raises has yet to be acknowledged.
  claim every alarm in @cleared[old @cleared.size..] { alarm.acknowledged is none }
  claim if @condition is :tripped(alarm) and not (old self).is_tripped() {
    alarm.acknowledged is none
  }

  late = samples[index]
  if not @limit.is_crossed_by(late.value) or @was_tripped_at(late.at) { return 1 }

  judged_from = @judged_from else samples[0].at
  if late.at < judged_from { return 1 }

  start = samples[..index].partition_point(sample => sample.at < judged_from)
  replayed = replay_excursion(@limit, samples[start..], index - start)
  match replayed.condition {
    :normal => if replayed.cleared.first() is some(found) { @add_cleared(found) }
    :delaying(crossing) | :tripped(Alarm { crossing, .. }) => {
      earliest = if @crossing() is some(known) and known.at <= crossing.at {
        known
      } else {
        crossing
      }

      if edit @condition is :tripped(alarm) {
        alarm.crossing = earliest
      } else if replayed.is_tripped() {
        @condition = :tripped(Alarm { crossing: earliest })
      } else {
        @condition = :delaying(earliest)
      }
    }
  }

  rest = samples[index..]
  rest.find_where(sample => not @limit.is_crossed_by(sample.value)) else rest.size
}

// A crossing with the same time as a recovery may have come after it, and so doesn't count.
fn Latch.was_tripped_at(self, time: Moment) -> Bool {
  (@condition is :tripped(alarm) and alarm.crossing.at <= time)
    or @past_trouble.includes(time, time + 1us)
}

// Gives a new latch the one spell beyond the limit that includes `samples[index]`.
fn replay_excursion(limit: Limit, samples: [Sample], index: Size) -> Latch {
  claim every alarm in result.remembered() { alarm.acknowledged is none }

  last_within = samples[..index].find_last_where(sample => not limit.is_crossed_by(sample.value))
  start = if last_within is some(position) { position + 1 } else { 0 }
  var latch = Latch.new(limit)
  for sample in samples[start..] {
    latch.read(sample)
    if latch.condition is :normal { break }
  }

  latch
}

// If `found` overlaps an alarm that's already known, they're the same one.
fn Latch.add_cleared(edit self, found: Alarm) {
  proved require found.recovery is not none

  recovery = found.recovery else never
  if @past_trouble.includes(found.crossing.at, recovery.at) { return }

  // This spares a search through every alarm, for each of a long run of late ones.
  may_be_known = @past_trouble.touches(found.crossing.at, recovery.at)
  @past_trouble.add(found.crossing.at, recovery.at)

  if edit @condition is :tripped(alarm) and alarm.overlaps(found) {
    alarm.backdate(found.crossing)
  } else if may_be_known
      and @cleared.find_last_where(known => known.overlaps(found)) is some(position) {
    @cleared[position].backdate(found.crossing)
  } else {
    @push_cleared(found)
  }
}

// The sensor has said nothing since its last reading, which is taken to hold until this time. A
// sensor that crosses its limit and then dies has to raise its alarm.
pub fn Latch.hold_until(edit self, time: Moment) {
  // Silence can raise an alarm, and changes nothing else.
  claim @cleared == old @cleared
  claim @condition == match old @condition {
    :delaying(crossing) if time - crossing.at >= @limit.delay => :tripped(Alarm { crossing })
    else => old @condition
  }

  if @condition is :delaying(crossing) and time - crossing.at >= @limit.delay {
    @condition = :tripped(Alarm { crossing })
  }
}

// Returns true if every alarm that needs acknowledging has one of these ids.
pub spec fn Latch.is_all_among(self, shown: Set<AlarmId>) -> Bool {
  every alarm in @remembered() { alarm.acknowledged is not none or shown.has(alarm.id()) }
}

// Returns true if each alarm that needed acknowledging, and hadn't been shown, is just as it was.
pub spec fn Latch.spares_all_but(self, shown: Set<AlarmId>, before: Latch) -> Bool {
  (if before.condition is :tripped(lasting) and not shown.has(lasting.id()) {
    identical(@condition, before.condition)
  } else {
    true
  })
    and every alarm in before.unacknowledged_cleared() {
      shown.has(alarm.id()) or @unacknowledged_cleared().has(alarm)
    }
}

// Acknowledges the alarms that have been shown.
pub fn Latch.acknowledge(
  edit self,
  shown: Set<AlarmId>,
  now: Moment,
  latest_crossing: Moment? = none,
) {
  // If that's all of them, the flashing stops. The tile stays lit for as long as the trouble lasts.
  claim @needs_acknowledging() == not (old self).is_all_among(shown)
  claim @is_tripped() == (old self).is_tripped()
  claim @spares_all_but(shown, old self)

  // It ends no delay, and each alarm keeps its times.
  claim @is_tripped() or identical(@condition, old @condition)
  claim @remembered().size == (old self).remembered().size
  claim every i, before in (old self).remembered() {
    identical(
      @remembered()[i],
      if before.acknowledged is none and shown.has(before.id()) {
        Alarm { ..before, acknowledged: now, outlasted: latest_crossing }
      } else {
        before
      },
    )
  }

  if edit @condition is :tripped(alarm) { alarm.acknowledge(shown, now, latest_crossing) }
  for done, edit alarm in @cleared {
    invariant every i in 0..done {
      before = (old @cleared)[i]
      identical(
        @cleared[i],
        if before.acknowledged is none and shown.has(before.id()) {
          Alarm { ..before, acknowledged: now, outlasted: latest_crossing }
        } else {
          before
        },
      )
    }

    alarm.acknowledge(shown, now, latest_crossing)
  }
}

// Returns true if the tile has the same delay or lasting alarm as before, and the same alarms that
// have cleared without being acknowledged.
pub spec fn Latch.shows_the_same_as(self, before: Latch) -> Bool {
  identical(@condition, before.condition)
    and identical(@unacknowledged_cleared(), before.unacknowledged_cleared())
}

spec fn Latch.unacknowledged_cleared(self) -> [Alarm] {
  @cleared.filter(alarm => alarm.acknowledged is none)
}

// Returns the alarm that crossed last of those that have cleared, if it has been acknowledged.
fn Latch.finished_last_alarm(self) -> Alarm? {
  @cleared.last_where(
    alarm => alarm.crossing.at == @last_crossed_at and alarm.acknowledged is not none
  )
}

// Leaves the acknowledged alarms out of later sequences.
pub fn Latch.set_aside(edit self) {
  claim @lamp() == (old self).lamp()
  claim identical(@cleared, (old self).unacknowledged_cleared())
  claim identical(@condition, match old @condition {
    :tripped(alarm) if alarm.acknowledged is not none =>
      :tripped(Alarm { ..alarm, is_set_aside: true })
    else => old @condition
  })

  if edit @condition is :tripped(alarm) and alarm.acknowledged is not none {
    alarm.is_set_aside = true
  }

  last = @finished_last_alarm() else @forgotten
  @forgotten = last.map(alarm => Alarm { ..alarm, is_set_aside: true })
  @cleared.retain(alarm => alarm.acknowledged is none)
}

proof fn forgetting_keeps_unacknowledged(alarms: [Alarm], time: Moment) {
  claim identical(
    alarms
      .filter(alarm => alarm.acknowledged is none or alarm.crossing.at >= time)
      .filter(alarm => alarm.acknowledged is none),
    alarms.filter(alarm => alarm.acknowledged is none),
  )

  if not alarms.is_empty() {
    forgetting_keeps_unacknowledged(alarms[..alarms.size - 1], time)
  }
}

// Drops the finished alarms that crossed before this time.
pub fn Latch.forget_before(edit self, time: Moment) {
  claim @lamp() == (old self).lamp()
  claim @shows_the_same_as(old self)

  if @finished_last_alarm() is some(last) and last.crossing.at < time { @forgotten = last }

  proof forgetting_keeps_unacknowledged(@cleared, time)
  @cleared.retain(alarm => alarm.acknowledged is none or alarm.crossing.at >= time)
}

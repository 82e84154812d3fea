# Notes

## Open questions about the spec
- **Does a crossing count if the sensor says nothing more during the delay?** Here it does. A value
  holds until the next reading, so a sensor that crosses its limit and then dies raises its alarm.
- **When does one upset end and the next begin?** Here a new sequence begins with the first crossing
  after every alarm has cleared and been acknowledged, or when the operator asks for one. So an
  unrelated alarm that nobody acknowledged keeps the first-fault mark, however old it is.
- **What if a sensor's clock is ahead of the panel's?** Here a reading is refused if it's ahead by
  more than the sensor's stale time, since one wrong date would make all later readings look old.
  The panel says so and the tile goes stale, but that reading raises no alarm.
- **Should the panel remember anything across a restart?** Here it doesn't. A file of readings is
  read again from its start, so its alarms come back unacknowledged. Those from a pipe are lost.

## Rules that must always hold
1. An alarm stays visible until it has both cleared and been acknowledged.
2. A limit that stays crossed for its whole delay raises an alarm, and a shorter blip doesn't.
3. Only a reading at the recovery level clears an alarm.
4. The first fault is the earliest crossing by measurement time, and a tie is shown as a tie.
5. A silent sensor is marked stale, and is never treated as recovered.
6. A saved sequence has every alarm in order with the readings around it, and never replaces a file.

## Other rules
- A reading that arrives after a newer one from the same sensor can raise an alarm, move a crossing
  earlier or restart a delay. It never clears an alarm, withdraws one or moves its crossing later.
  Its alarm appears a second after it arrives, so that a run of late readings is judged as a whole.
- A reading that repeats an earlier one's time and value is ignored. Different values with the same
  time count in the order that they arrive.
- Times are compared to the microsecond.
- A line counts only once its newline has arrived. If a pipe ends partway through one, it's skipped.
- If a sensor's clock is set back, its readings count as late, and its tiles go stale, until the
  clock catches up.
- Readings are kept for at least an hour, and for good around a crossing that's still remembered. An
  alarm that arrives later than that is saved without the other sensors' readings.

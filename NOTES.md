# Notes

## Open questions about the spec
None.

## Rules that must always hold
README.md's limits say where the panel falls short of these.
1. An alarm stays visible until it has both cleared and been acknowledged.
2. A limit that stays crossed for its whole delay lights its tile on time, however seldom its sensor
   reports. A blip whose readings arrive on time raises no alarm.
3. Only a reading at the recovery level clears an alarm.
4. The first fault is the earliest crossing by measurement time, and a tie is shown as a tie.
5. A silent sensor is marked stale, and is never treated as recovered.
6. A saved sequence has every alarm in order with the readings around it, and never replaces a file.
7. A tile never says `normal` while the last reading to arrive from its sensor, repeats aside, is
   beyond its limit.
8. Readings that aren't late never give a tile two alarms with one crossing time.
9. With a logbook, a restart with the same tiles loses no alarm or acknowledgment, and raises no alarm a
   second time, apart from a kill's last two seconds.
10. With a logbook, no alarm leaves the list unless its sequence has been saved, or is kept until it can
    be.
11. The panel changes or removes only its own logbook files, and never a saved sequence.
12. Hiding changes no alarm, acknowledgment or saved sequence, and hides only tiles that say `normal`.
13. No key acknowledges an alarm that the screen hadn't shown when the key was pressed. Enter and Space
    acknowledge only the selected tile.
14. A log's alarms and first fault don't depend on how long a backlog it's part of, and don't change when
    the whole of it is read again. A real backfill raises its alarm, however late.
15. A crossing lights its tile on time, even while an old sequence is saving itself.

## Other rules
- A value holds until the next reading, so a sensor that crosses its limit and then dies raises its
  alarm.
- A crossing that's ended by a reading measured exactly at the end of the delay is still a blip.
- An alarm that silence would raise waits while there's a backlog to read, which may hold the sensor's
  next reading. A pipe has a backlog while its writer keeps it full or nearly so. Input that has ended
  or can't be read has none.
- Once a sensor has been silent for its stale time, its alarm waits only for the rest of the delay,
  and not for the extra second or a backlog. So its blip of just the delay's length may raise one.
- Unread input holds no alarm back past the stale time. So a blip raises an alarm if the panel takes
  longer than both the stale time and the rest of the delay to reach its next reading, in a backlog or
  while it's suspended.
- For Enter and Space, an alarm has been shown once its tile or its row in the list has been in view,
  even if that has since scrolled away. Each of a tile's alarms counts by itself, so a key may acknowledge
  one and leave the tile flashing for the next. One whose crossing is moved earlier has to be shown again.
- A new sequence goes by when a crossing was measured, and not when it arrived. So if the sensors are
  30 s behind, a fault that shows within 30 s of the last acknowledgment joins the old sequence, and a
  dark tile keeps the first-fault mark.
- A new sequence begins with the first crossing after every alarm has cleared and been acknowledged,
  or when the operator asks for one. So an unrelated alarm that nobody acknowledged keeps the
  first-fault mark, however old it is. Acknowledging never drops an alarm from the sequence, even if
  the sensors' clocks are ahead of the panel's.
- A reading is refused if it's ahead of the panel's clock by more than the sensor's stale time, or is
  dated before 2010. It raises no alarm, and doesn't keep the tile from going stale.
- A refused line that comes again isn't a repeat. It's counted again, and starts or ends doubt as it
  did the first time.
- Without a logbook, the panel remembers nothing across a restart. A file of readings is read again
  from its start, so its alarms come back unacknowledged. Those from a pipe are lost.
- A reading that arrives after a newer one from the same sensor can raise an alarm, move a crossing
  earlier or restart a delay. It never clears an alarm, withdraws one or moves its crossing later.
  Its alarm appears a second after it arrives, so that a run of late readings is judged as a whole.
  One that's under a minute late doesn't wait longer than two minutes of its sensor's readings.
- A late or resent reading from the time of an earlier alarm doesn't raise that alarm again, however
  old it is. One that shows that it began earlier does, if the panel has since forgotten the alarm.
- A reading that repeats an earlier one's time and value is ignored, and never puts off an alarm. But
  a value that comes back with the newest reading's time counts, as in 20, 50, 20, unless the lines
  with that time are coming again, in order, after a repeat of an earlier one. Different values
  with the same time count in the order that they arrive, but don't put off the end of a delay that's
  running.
- An alarm resumes at once, without its delay. While it lasts it has its old place in the sequence, and
  so may have the first-fault mark. If a new sequence left it out, it stays out.
- Times are compared to the microsecond. A tile that late readings trip twice with one time has two
  alarms with one rank, but isn't tied with itself.
- A line counts only once its newline has arrived. If a pipe ends partway through one, it's skipped.
- A warning about skipped lines quotes no more than 200 bytes.
- When a file or a named pipe takes READINGS' place, the old one is read until the new one has something
  in it. The old one is then closed, even if it's a pipe that still has a writer.
- A file that's written afresh is read again from its start. That goes unnoticed if the first and last
  256 bytes that had been read are still in their places.
- If a sensor's clock is set back, its readings count as late until the clock catches up. Its tiles go
  stale only if that takes longer than the stale time.
- The warning of doubt names the first such tile on the panel, and is in a saved sequence too.
- Setting the panel's clock doesn't change how long a sensor has been silent, or when its delay ends.
- Readings are kept for at least an hour, and for good around a crossing or a recovery that's still
  remembered. So are those on both sides of a sensor's last 20,000 turns, at which it crossed a limit or
  came back, even in a blip. A reading that arrives over an hour late is judged among those that are left,
  so a blip that's new can seem to last, a repeat can cast doubt, and an alarm is saved without the other
  sensors' readings.
- Tiles are widened for all of the names or for none, and only if that leaves six rows for the selected
  tile's rule and the list. Names that differ only in the middle may look alike where they're cut.
- Tied names share the banner, and any that there's no room for are left out of it.

While hiding is on:
- A tile is healthy exactly when it says `normal`. So one that's stale, in doubt, or cleared but not
  acknowledged remains. One that says `normal` is hidden even if it has the first-fault mark.
- With no tile left, the selection waits where it was. If several then come back at once, it goes to
  the next from there, or else to the last.
- If a reading moves the selection, an Enter or Space that was pressed before the screen showed that does
  nothing.
- Tiles keep their usual width, unless the names of those that remain need more and then all fit.

With a logbook:
- Time spent stopped goes by the panel's date, and counts as none if that has been set back.
- Late readings that were still waiting to be judged wait their second again after a restart.
- A piped line whose newline hadn't arrived when the panel stopped is lost. A file's is read again.
- The counts of skipped lines, and of readings with no tile, start again at each restart.
- At a restart, a file that's been replaced by a copy of all that had been read is read on. A run on a
  pipe leaves the place in the file as it was.
- A sequence also saves itself when a lagging recovery, or an edit of PANEL, shows that a new one has
  begun. An alarm that was saved isn't saved again just because it resumed and cleared.
- A sequence that had to wait is saved with the name and the contents that it had when it ended, though
  its times are written in the zone of the run that saves it. The panel still refuses to start while the
  folder for saves can't be made.
- Quitting waits for a sequence that's saving itself. If a signal leaves no time, the next run saves it.
- Editing a tile's limit, recovery or delay restarts a delay that's running, from the newest reading.
  A sensor that no tile watched has no newest reading, and one that loses its last tile loses its
  readings.
- A sensor goes by its name, so it keeps its readings when its unit is edited. They're judged and saved
  as if they were in the new unit.
- An edited tile doesn't judge a late reading that's dated before the edit's newest reading, since the
  panel can't tell one from an old line that's resent. It only casts doubt.
- The foot also says `NOT LOGGED` while the disk is too slow to keep within two seconds.
- The logbook's folder is made only at the start. If it goes missing, the foot says `NOT LOGGED` until
  it's back.
- If the last write fails as the panel quits, it says so on standard error. Its exit code is the same.

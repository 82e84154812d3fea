# Notes

## Open questions about the spec
None.

## Rules that must always hold
README.md's limits say where the panel falls short of these.
1. An alarm stays visible until it has both cleared and been acknowledged.
2. A limit that stays crossed for its whole delay lights its tile on time, however seldom its sensor
   reports, and even while an old sequence is saving itself. A blip whose readings arrive on time raises
   no alarm.
3. Only a reading at the recovery level clears an alarm. A silent sensor is marked stale, and is never
   treated as recovered.
4. The first fault is the earliest crossing by measurement time, and a tie is shown as a tie.
5. A saved sequence has every alarm in order with the readings around it.
6. The panel changes or removes only its own logbook files, and never replaces a saved sequence.
7. A tile never says `normal` while the last reading to arrive from its sensor, repeats aside, is
   beyond its limit.
8. Readings that aren't late never give a tile two alarms with one crossing time.
9. A log's alarms and first fault don't depend on how long a backlog it's part of, and don't change when
   the whole of it is read again. A real backfill raises its alarm, however late.
10. With a logbook, a restart with the same tiles loses no alarm or acknowledgment, and raises no alarm a
    second time, apart from a kill's last two seconds.
11. With a logbook, no alarm leaves the list unless its sequence has been saved, or is kept until it can
    be.
12. Hiding changes no alarm, acknowledgment or saved sequence, and hides only tiles that say `normal`.
13. No key acknowledges an alarm that the screen hadn't shown when the key was pressed. Enter and Space
    acknowledge only the selected tile.

## Other rules
Delays and silence:
- A value holds until the next reading. A crossing that's ended by a reading measured exactly at the end
  of the delay is still a blip.
- If a sensor falls silent, what was left of the delay at its newest reading counts from when that
  arrived, with one more second for a reading that's on its way. The alarm stays even if a later reading
  shows that it was only a blip.
- Such an alarm also waits while there's a backlog to read. A pipe has one while its writer keeps it full
  or nearly so, and input that has ended or can't be read has none. Once the sensor has been silent for its
  stale time, the alarm waits only for the rest of the delay.
- Setting the panel's clock doesn't change how long a sensor has been silent, or when its delay ends.

Late, repeated and refused readings:
- A reading is late if its sensor has already sent one with a later time. So a sensor whose clock is set
  back is late until that catches up, and goes stale only if this takes longer than the stale time.
- A late reading can raise an alarm, move a crossing earlier or restart a delay. Its alarm appears a second
  after it arrives, so that a run of them is judged as a whole. One that's under a minute late doesn't wait
  longer than two minutes of its sensor's readings.
- A late or resent reading from the time of an earlier alarm doesn't raise that alarm again, however
  old it is. One that shows that it began earlier does, if the panel has since forgotten the alarm.
- A reading that repeats an earlier one's time and value is ignored. But a value that comes back with the
  newest reading's time counts, as in 20, 50, 20, unless the lines with that time are coming again, in
  order, after a repeat of an earlier one. Different values with one time count in the order that they
  arrive. Neither those nor repeats put off the end of a delay that's running.
- A reading that's refused for its date raises no alarm, and doesn't keep its tile from going stale. If it
  comes again it isn't a repeat, so it's counted again, and starts or ends doubt as before.
- A tile is in doubt while the last reading to arrive, repeats aside, is beyond its limit and is late or
  refused. Doubt raises, clears and acknowledges nothing, and doesn't latch. The foot of the screen, and a
  saved sequence, count the tiles in doubt that have no lasting alarm, and name the first.
- Readings are kept for at least an hour, and for good around a crossing or a recovery that's still
  remembered. So are those on both sides of each time that a sensor crossed a limit or came back, even in
  a blip, up to README.md's limit.

Sequences:
- A new sequence begins with the first crossing that was measured after every alarm had cleared and been
  acknowledged. Acknowledging never drops an alarm from the sequence, even if the sensors' clocks are ahead
  of the panel's.
- A crossing with the same time as that of the tile's last alarm resumes that alarm at once, with its first
  reading, its acknowledgment and its place in the sequence. If a new sequence left it out, it stays out.
- Times are compared to the microsecond. A tile that late readings trip twice with one time has two
  alarms with one rank, but isn't tied with itself.

Input:
- A line counts only once its newline has arrived. If a pipe ends partway through one, it's skipped. A
  warning about skipped lines quotes no more than 200 bytes.
- When a file or a named pipe takes READINGS' place, the old one is read until the new one has something
  in it. The old one is then closed, even if it's a pipe that still has a writer.
- A file that's written afresh is read again from its start.

Keys and the screen:
- For `a`, an alarm has been shown once the totals have counted it. For Enter and Space, its tile or its
  row in the list has to have been in view, even if that has since scrolled away. Each of a tile's alarms
  counts by itself, and one whose crossing is moved earlier has to be shown again.
- Keys that are typed ahead act in order. But if a reading moves the selection, an Enter or Space that was
  pressed before the screen showed that does nothing.
- Names are cut in the middle if they don't fit, but never in a saved sequence. Tiles are widened for all
  of the names that aren't hidden or for none, and only if they all then fit, with six rows left for the
  selected tile's rule and the list.
- The panel always starts with hiding off. While it's on, the totals count the hidden tiles, and a tile is
  hidden exactly when it says `normal`, even if it has the first-fault mark. The banner, the list, the other
  totals, `a`, `s` and `n` cover hidden tiles too.
- If the selected tile is hidden, the selection moves to the next that remains, or else to the last. With
  none left, it waits where it was.

With a logbook:
- The logbook's folder is made at the start if it's missing, and never later. Its only other file there is
  `first-fault.logbook.new`, during a rewrite.
- The panel says why and exits with 1 if the logbook is damaged, can't be read or written, or is in use by
  another panel. It does the same, with or without a logbook, if the folder for saves can't be made.
- Quitting or SIGTERM loses nothing. If the last write fails, the panel says so on standard error, and its
  exit code is the same.
- A restart keeps delays, doubts and kept readings too. The counts of skipped lines, and of readings with
  no tile, start again.
- Time spent stopped counts toward going stale. It goes by the panel's date, and is none if that has been
  set back. A tile in its delay, and a late reading that has yet to be judged, wait as though their
  readings had arrived at the restart.
- A file that was replaced while the panel was stopped is read from its start, unless it's a copy of all
  that had been read. A run on a pipe leaves the place in the file as it was.
- A sequence that ends is saved as `s` would have saved it the moment before, unless it's empty, and the
  foot then names the file. If a late crossing ends it, that's the moment before the crossing is judged, so
  the file has the readings that came while it waited.
- A lagging recovery or an edit of PANEL can end a sequence too. An alarm that was saved isn't saved again
  just because it resumed and cleared, but a kill may cause a second copy.
- If such a save fails, it's tried again, even after a restart. It keeps the name and the contents that it
  had, though its times are written in the zone of the run that saves it. Quitting waits for a save, and if
  a signal leaves no time, the next run makes it.

When PANEL is edited between runs:
- A tile is the same one, and keeps its alarms, if its name, sensor, unit and direction are the same. If a
  tile that's gone has an alarm in the sequence, the panel refuses to start.
- A new tile, or a changed limit, recovery or delay, is judged from the sensor's newest reading on, so a
  delay that's running starts again.
- A sensor goes by its name. One that no tile watched has no readings, and one that loses its last tile
  loses them.

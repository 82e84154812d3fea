# Reviews

## 2027-01-07, at 1bab067
Four bugs, each seen in the built program on a terminal of 80x24.

**Also tried, with nothing wrong:** 900 random keys, clicks, readings and resizes down to 1x1; odd times,
values and PANEL files; readings, saves and a logbook through links; a logbook cut short; stopping by
Ctrl-C, SIGHUP and a closed terminal; and saving 12 hours of 48 sensors with a chattering alarm (2 s).

### 1. A log that's read again raises a false alarm, which takes the first fault
**Input.** These two tiles, and 18 more on sensors `s1` to `s18` that always read 50:

    Hot,  t, C, above, 90, 80, 0s,  1h
    Slow, s, C, above, 90, 80, 10m, 1h

`log` has the last 24 hours in order, with a line for each sensor at each second `k`. `t` is 95 at
`k == 1000`. `s` is 95 while `k % 600 >= 120 and k < 84000`, so never for over 8 minutes. Otherwise both
are 50. Run `cat log | first-fault panel.csv --logbook lb`, press `a`, stop it, and run the same again.

**Right answer.** Hot is the only alarm and the first fault, as in the first run. Slow never outlasts its
delay, and every one of its readings came in order both times (rules 2 and 4). NOTES.md warns that a very
late reading is judged among those that are left, but here the log leaves none out.

**What it did.** The second run says `★ FIRST FAULT … Slow`, with a new alarm 61 s ahead of Hot's (3 of 3
tries). So did a running panel with no logbook, when `log` was replaced by a copy of itself (1 of 3).
In another log, blips of 5 minutes in every 15 raised false alarms too (3 of 3).

### 2. Enter acknowledges an alarm that was never on the screen
**Input.** The ticket's 48 tiles, all at 50, where `s1` has 300,000 readings from the last 50 minutes.
Press `h`. Add a backfill of 20,000 earlier readings of 50 for `s1`, followed by 95 for `s7`, in one
write. Press Enter 0.6 s later, while the screen still says `All tiles are hidden`.

**Right answer.** Enter does nothing, and T7 appears as a `NEW ALARM`. The ticket and rule 13 say that it
acknowledges only the tile that's shown as selected.

**What it did.** T7 was first drawn nearly 6 s after the key, and was acknowledged at once (3 of 3).

Keys that wait together do the same. With hiding on:
- T20 and T33 are in alarm, and T20 is selected. While the panel is held up, `s25` reads 95 and I press
  Right and Enter, meaning T33. T25 is acknowledged in the first frame that has it (4 of 4 with SIGSTOP,
  and also while `s` was saving a long sequence).
- T20 is `CLEARED` and selected, and T33 is new. Two Enters that arrive together acknowledge both, though
  no frame had shown T33 as selected. `h` and Enter together, from a healthy tile, do likewise.

### 3. A log that's read again raises an acknowledged alarm a second time
**Input.** `Flame out, flame, , below, 0.5, 0.5, 0s, 1h`, with a logbook. `flame` reads 1 each second for
the last six hours, in whole seconds, but at second 100 it reads 1, 0, 1. Follow the first 200 seconds
from a file, and press `a`, `n` and `y`. Add the rest to the file, and see `No alarms`. Then either stop,
and run `cat log | first-fault panel.csv --logbook lb`, or leave it running and do `cp log new; mv new log`.

**Right answer.** Still `No alarms`. Rule 9 says that no alarm is raised a second time, and NOTES.md that a
resent reading doesn't do so "however old it is". README.md's exception is for a longer alarm. NOTES.md
also says that a file that's replaced by a copy is read on, which held only across a restart.

**What it did.** Either way, the six-hour-old alarm flashes again as `CLEARED`, with `★ FIRST`.

### 4. A log that's read again takes minutes, and new alarms wait for it
**Input.** Eight tiles with no delay, and a day of healthy readings from their eight sensors at 10 a
second, in order (6.9 million lines). Once that has loaded, replace the file with one that lacks its
first eight lines and has a new crossing at its end. Or pipe it in with a logbook, stop, add the
crossing, and pipe it in again.

**Right answer.** The new alarm shows in seconds. The first load took 1.7 s from the file and 6.4 s from
the pipe, and README.md warns only of reverse order.

**What it did.** The alarm showed after 266 s from the file, and 402 s from the pipe, with other tries
running beside them. Meanwhile a key took 5 to 12 s, and the logbook's run said `NOT LOGGED: the disk is
too slow`.

### For the owner to decide
I saw each of these. README.md or NOTES.md allows all but the last.

An alarm can be missed:
- If the log is rotated while the panel is stopped, a trip in the old file's unread lines is never seen.
  The restart says `No alarms`, with no warning, even with a logbook.
- Nor is there a warning when a crossing is on a last line with no newline, or is written into the middle
  of a file whose ends stay the same.
- A crossing that's dated too far ahead, or is late and from before a tile's edit, leaves no alarm. Its
  doubt ends at the next good reading.
- Removing a tile after `n` drops its lasting alarm without a word. After its unit is edited from C to F,
  a lasting alarm at 95 C becomes `95 F`, `normal`.
- A second swing within one tick of the sensor's clock lights an acknowledged tile without flashing it.

An alarm can be false, or misleading:
- After one reading of 50 that's dated 30 minutes ahead, with a stale time of 1h, real trouble shows as
  `50`, `CLEARED` and `0 in alarm`. Once that's acknowledged, only `CLOCK?` and its warning are left.
- A blip raises an alarm if the feed stalls in it, or if its readings are lost while the panel is stopped.
- Resending the two lines of the tick in which an alarm cleared raises a new one.

The start of a sequence can be wrong, or out of sight:
- With the sensors 30 s behind, a fault just after an acknowledgment joins the old sequence, and a tile
  that says `normal` has `★ FIRST`.
- A line that's misdated 2011 is the first fault, and the banner gives no year.
- The list keeps its scroll when a crossing begins a new sequence. After paging down through 20 alarms,
  the next trip's 12 were listed from the 6th. The banner was right.

## 2027-01-07, at aacdf41
Four more bugs, each seen in the built program on a terminal of 80x24. The code hasn't changed since the
review above, so its four are still open.

**Also tried, with nothing wrong:** the mouse wheel, Tab and resizing with the tiles scrolled; a terminal
that takes no output for two minutes, and signals while it takes none; time zones; a pseudo-terminal as
READINGS; a restart in a delay, on a named pipe with no writer; delays and stale times of 10,000 years;
control characters in names; and 2,000 tiles that tie (ten minutes of their readings loaded in 8 s).

### 1. Two swapped readings in a backlog raise a false alarm, which takes the first fault
**Input.** These two tiles, and 18 more on sensors `s1` to `s18` that always read 50:

    Hot,  t, C, above, 90, 80, 0s,  1h
    Slow, s, C, above, 90, 80, 10m, 1h

`log` has the last 24 hours, with a line for each sensor at each second `k`. `t` is 95 at `k == 1000`.
`s` is 95 in two blips of five minutes, `900 <= k < 1200` and `39800 <= k < 40100`. Otherwise both are 50.
It's all in order, except that the lines of `s` for 40000 and 40001 change places. Run
`first-fault panel.csv log`, once.

**Right answer.** Hot is the only alarm and the first fault, as it is when nothing is swapped. Neither
blip lasts half of the delay. README.md says that lines may arrive out of order, and NOTES.md lets a blip
seem to last only for a reading that's over an hour late. This one is a second late.

**What it did.** `★ FIRST FAULT … Slow`, with an alarm 61 s ahead of Hot's. That was in 15 of 15 tries from
a file and 9 of 9 from a pipe, with the second blip and its swap at various times. A restart with a
logbook, reading on from `k == 2000` with Hot acknowledged, did the same. Unlike in the first review's
bug 1, no line is read twice.

### 2. Two swapped readings in a backlog lose the other sensors' readings from the saved sequence
**Input.** The same tiles and day, but every reading is 50 except that `t` is 95 at `k == 40000`. The lines
of `t` for 40000 and 40001 change places. Start the panel, wait for Hot's alarm, and press `s`.

**Right answer.** The file has all 20 sensors' readings from a minute before the crossing to a minute after
(rule 6). With nothing swapped it has 2,440 readings. NOTES.md allows the loss only for a reading that's
over an hour late.

**What it did.** It saved 121 readings of `t`, and none at all of the other 19 sensors (3 of 3). Neither
the screen nor the file says that any are missing.

### 3. On a busy pipe, a blip raises an alarm if the panel is held up for a few seconds
**Input.** 48 tiles like `T1, s1, , above, 90, 80, 2s, 1h`. A pipe brings ten readings a second from each
sensor, evenly spread, with one write for each line. All are 50, except that `s1` is 95 for one second.
Half a second into that, stop the panel with SIGSTOP, and continue it 3.5 s later. The writer goes on, and
none of its writes waits for over a millisecond or so.

**Right answer.** No alarm. The blip is half of the delay, and its readings arrived on time (rule 2).
NOTES.md lets a panel that's held up raise one only after the stale time, which is an hour here.

**What it did.** T1 flashed `CLEARED` with `★ FIRST`, in 5 of 10 tries on standard input and 6 of 10 on a
named pipe. The panel can hold itself up too: with a delay of 1500ms, pressing `s` during the blip, to save
a sequence of 32 hours (4 to 6 s), raised the alarm in 2 of 10. There was none in 10 tries each from a
file, with 12 sensors, or with no hold-up.

### 4. A named pipe that's made afresh is never read again
**Input.** `Drum, d, %, below, 30, 40, 0s, 1h`. Run `mkfifo f; first-fault panel.csv f`, and write a reading
of 50 to `f`. Then do as a logger's start script may: `rm f; mkfifo f; echo "$(date +%s),d,20" > f`.

**Right answer.** A `NEW ALARM`, or at least a warning that the input is lost. README.md says that READINGS
is followed when it's rotated, and the panel does follow a named pipe from one writer to the next.

**What it did.** 20 s later it still said `No alarms`, `50 %` and `normal`, with no warning, and the writer
was still blocked (3 of 3). The only sign to come is `STALE`, after an hour.

### For the owner to decide
I saw each of these. README.md and NOTES.md don't warn of them, except that a long sequence makes the
logbook larger.

A trip that has cleared can be missed, with no warning, even while the panel runs:
- If it's written to a rotated log after the new log has anything in it, even just a heading.
- If the panel is suspended while the log is rotated twice, or is copied and emptied.
- If `a` is pressed while the panel is busy, even with hiding off. With the backfill of the first review's
  bug 2, and `s7` reading 95 and then 50, I pressed `a` at `No alarms`. T7 was first drawn 5 s later, and
  went dark at once (3 of 3). The list and the banner still had it.

A tile that chatters is costly with a logbook:
- After 64 hours of 48 sensors at 1 Hz, in which one tile tripped each minute, I pressed `a`. The next real
  fault took 7 s to reach the screen, while the old sequence saved itself as 500 MB. Peak memory went from
  0.6 to 2.8 GB, which a small computer may not have.
- After a day in which one sensor at 10 Hz read 89 or 91 at random, with a limit and a recovery of 90, the
  logbook took 30 MB of writes a second as that went on. That's over 2 TB a day.

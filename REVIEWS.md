# Reviews

## 2027-01-07, at 1bab067
Four bugs, each seen in the built program on a terminal of 80x24.

**Also tried, with nothing wrong:** 900 random keys, clicks, readings and resizes down to 1x1; odd times,
values and PANEL files; readings, saves and a logbook through links; a logbook cut short; stopping by
Ctrl-C, SIGHUP and a closed terminal; and saving 12 hours of 48 sensors with a chattering alarm (2 s).

### 1. A log that's read again raises a false alarm, which takes the first fault
**Input.** These two tiles, and 18 more on sensors `s1` to `s18` that always read 50:

    Hot,  t, C, above, 90, 80, 0s,  1h
    Slow, s, C, above, 90, 80, 10m, 1h

`log` has the last 24 hours in order, with a line for each sensor at each second `k`. `t` is 95 at
`k == 1000`. `s` is 95 while `k % 600 >= 120 and k < 84000`, so never for over 8 minutes. Otherwise both
are 50. Run `cat log | first-fault panel.csv --logbook lb`, press `a`, stop it, and run the same again.

**Right answer.** Hot is the only alarm and the first fault, as in the first run. Slow never outlasts its
delay, and every one of its readings came in order both times (rules 2 and 4). NOTES.md warns that a very
late reading is judged among those that are left, but here the log leaves none out.

**What it did.** The second run says `★ FIRST FAULT … Slow`, with a new alarm 61 s ahead of Hot's (3 of 3
tries). So did a running panel with no logbook, when `log` was replaced by a copy of itself (1 of 3).
In another log, blips of 5 minutes in every 15 raised false alarms too (3 of 3).

### 2. Enter acknowledges an alarm that was never on the screen
**Input.** The ticket's 48 tiles, all at 50, where `s1` has 300,000 readings from the last 50 minutes.
Press `h`. Add a backfill of 20,000 earlier readings of 50 for `s1`, followed by 95 for `s7`, in one
write. Press Enter 0.6 s later, while the screen still says `All tiles are hidden`.

**Right answer.** Enter does nothing, and T7 appears as a `NEW ALARM`. The ticket and rule 13 say that it
acknowledges only the tile that's shown as selected.

**What it did.** T7 was first drawn nearly 6 s after the key, and was acknowledged at once (3 of 3).

Keys that wait together do the same. With hiding on:
- T20 and T33 are in alarm, and T20 is selected. While the panel is held up, `s25` reads 95 and I press
  Right and Enter, meaning T33. T25 is acknowledged in the first frame that has it (4 of 4 with SIGSTOP,
  and also while `s` was saving a long sequence).
- T20 is `CLEARED` and selected, and T33 is new. Two Enters that arrive together acknowledge both, though
  no frame had shown T33 as selected. `h` and Enter together, from a healthy tile, do likewise.

### 3. A log that's read again raises an acknowledged alarm a second time
**Input.** `Flame out, flame, , below, 0.5, 0.5, 0s, 1h`, with a logbook. `flame` reads 1 each second for
the last six hours, in whole seconds, but at second 100 it reads 1, 0, 1. Follow the first 200 seconds
from a file, and press `a`, `n` and `y`. Add the rest to the file, and see `No alarms`. Then either stop,
and run `cat log | first-fault panel.csv --logbook lb`, or leave it running and do `cp log new; mv new log`.

**Right answer.** Still `No alarms`. Rule 9 says that no alarm is raised a second time, and NOTES.md that a
resent reading doesn't do so "however old it is". README.md's exception is for a longer alarm. NOTES.md
also says that a file that's replaced by a copy is read on, which held only across a restart.

**What it did.** Either way, the six-hour-old alarm flashes again as `CLEARED`, with `★ FIRST`.

### 4. A log that's read again takes minutes, and new alarms wait for it
**Input.** Eight tiles with no delay, and a day of healthy readings from their eight sensors at 10 a
second, in order (6.9 million lines). Once that has loaded, replace the file with one that lacks its
first eight lines and has a new crossing at its end. Or pipe it in with a logbook, stop, add the
crossing, and pipe it in again.

**Right answer.** The new alarm shows in seconds. The first load took 1.7 s from the file and 6.4 s from
the pipe, and README.md warns only of reverse order.

**What it did.** The alarm showed after 266 s from the file, and 402 s from the pipe, with other tries
running beside them. Meanwhile a key took 5 to 12 s, and the logbook's run said `NOT LOGGED: the disk is
too slow`.

### For the owner to decide
I saw each of these. README.md or NOTES.md allows all but the last.

An alarm can be missed:
- If the log is rotated while the panel is stopped, a trip in the old file's unread lines is never seen.
  The restart says `No alarms`, with no warning, even with a logbook.
- Nor is there a warning when a crossing is on a last line with no newline, or is written into the middle
  of a file whose ends stay the same.
- A crossing that's dated too far ahead, or is late and from before a tile's edit, leaves no alarm. Its
  doubt ends at the next good reading.
- Removing a tile after `n` drops its lasting alarm without a word. After its unit is edited from C to F,
  a lasting alarm at 95 C becomes `95 F`, `normal`.
- A second swing within one tick of the sensor's clock lights an acknowledged tile without flashing it.

An alarm can be false, or misleading:
- After one reading of 50 that's dated 30 minutes ahead, with a stale time of 1h, real trouble shows as
  `50`, `CLEARED` and `0 in alarm`. Once that's acknowledged, only `CLOCK?` and its warning are left.
- A blip raises an alarm if the feed stalls in it, or if its readings are lost while the panel is stopped.
- Resending the two lines of the tick in which an alarm cleared raises a new one.

The start of a sequence can be wrong, or out of sight:
- With the sensors 30 s behind, a fault just after an acknowledgment joins the old sequence, and a tile
  that says `normal` has `★ FIRST`.
- A line that's misdated 2011 is the first fault, and the banner gives no year.
- The list keeps its scroll when a crossing begins a new sequence. After paging down through 20 alarms,
  the next trip's 12 were listed from the 6th. The banner was right.

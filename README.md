# lifeboat-log

After a callout, a lifeboat's crew must write up when they launched, stopped and returned. This
command drafts that record from the NMEA 0183 log on the boat's recorder. It prints a timeline, in
which each entry cites the lines of the log that show it, and it saves the boat's track as a table.

A boat has a **main** satellite receiver, and may have a **backup**. A position that a receiver calls
valid is a **fix**. The command uses the main's fixes, and changes to the backup's when the main has
none. If neither has a fix, or the log falls silent, or the position jumps, it marks a **gap** and
claims no distance across it.

## Writing up a callout
You need the log, and a station's file that names the receivers and the local areas. The folder
example/ has both, for a made-up callout. Run this from the top of the project:

    stet build
    tmp/main example/callout.nmea --station example/station.json --track tmp/track.csv

It saves the table in tmp/track.csv, and prints [the timeline](example/timeline.txt). All times are
UTC. These are some of its lines:

    2027-01-07
      23:52:30  Launched from the Boathouse. [lines 33, 37]
      23:55:40  Using the backup receiver: the main has no fix. [lines 113, 114]
      23:57:40  Stopped for 3 min 50 s, in Gull Rock Bay at 50°04.844'N 005°28.906'W. [lines 161-253]

    2027-01-08
      00:02:40  GAP of 1 min, until 00:03:40: no usable position was recorded. [lines 281-285]
      00:07:20  Returned to the Boathouse. [lines 369, 373]
      00:07:20  Trip: 14 min 50 s, 2.36 nm, plus an unknown distance in 1 gap. [lines 37-373]

    Not used
      1 line: bad checksum [line 93]

The command reads positions from RMC, GGA and GLL sentences, dates from RMC and ZDA, headings from
HDT, HDG and HDM, and depths from DPT and DBT. It passes over other sentences. Lines that are damaged
or can't be trusted are listed at the end, under "Not used".

The exit code is 0 if the record was written, even with gaps or damaged lines. It's 1 if the log has
no valid fix or can't be dated, 2 for a wrong option or input file, and 3 if the output was lost.

### If the log has no dates
Give the UTC date of the log's first fix, as in `--date 2027-01-07`. That can't overrule the log. If
a date from the main or the backup puts that fix on another day, the command refuses `--date`, and
its exit code is 1. It also refuses the right date if a ZDA comes just before midnight and the first
fix is just after. Leave `--date` off then, and the ZDA dates the log.

## The station's file
Start from [example/station.json](example/station.json).

| Key | Meaning |
|-|-|
| `name` | This is the station's name, for the heading. |
| `main`, `backup` | These list the talker IDs (`GP`) or tag-block sources (`gps2` for `\s:gps2*hh\`) of each receiver. `backup` may be left out. |
| `areas` | Each has a `name`, and a `circle` or a `polygon`. Points are `[latitude, longitude]` in decimal degrees, with south and west negative. Leaving the areas marked `"home": true` is a launch, so draw them closely, but wider than a moored boat's position wanders. |
| `gap_seconds` | Positions further apart than this have a gap between them. It's 10 by default, and 3600 at most. Raise it for a recorder that logs less often. |
| `stop_knots`, `stop_seconds` | A stop is a time below this speed that lasts at least this long. They're 1.5 and 60 by default. |

## The track table
The full table has a row for each second in which something was recorded. A cell is empty if nothing
was. A **leg** is the distance from one position to the next.

| Columns | Meaning |
|-|-|
| `time_utc`, `date_from` | These give the time, and where its date came from: a line of the log, `given` by `--date`, or `assumed` across a break in the log's times. |
| `status` | This is `fix`, `no_fix`, or `between_fixes` if the receiver in use just said nothing in that second. |
| `receiver`, `latitude`, `longitude`, `area`, `speed_knots`, `course_deg` | These describe the fix that was chosen. |
| `heading_deg`, `heading_ref`, `depth_m` | These give the heading, true or magnetic, and the depth below the transducer. |
| `leg_m`, `total_nm` | These give the leg from the last position, and all the distance on record so far. |
| `gap_before` | This says why there's no leg: `lost_fix`, `silence`, or a `jump` that no boat could make. |
| `fix_line`, `heading_line`, `depth_line` | These are the lines of the log that the row came from. |

## Summing up each trip
Add `--summary` to print a block for each trip in place of the timeline. This is part of
[the example's summary](example/summary.txt):

    Trip 1 of 1
    2027-01-07
      23:52:30  Launched from the Boathouse. [lines 33, 37]
      23:52:30  In the Harbour for 3 min 40 s, in 2 visits, last at 00:07:20 on 2027-01-08. [lines 37-373]
      23:57:40  Halted until 00:01:30 on 2027-01-08, in Gull Rock Bay at 50°04.844'N 005°28.906'W. [lines 161-253]
    2027-01-08
      00:07:20  Returned to the Boathouse. [lines 369, 373]
      00:07:20  Trip: 14 min 50 s, 2.36 nm, plus an unknown distance in 1 gap. [lines 37-373]
    Totals
      Under way: 10 min, 2.33 nm. [lines 37-373]
      Halted: 3 min 50 s, 0.03 nm. [lines 161-253]
      Not on record: 1 min. [lines 281-285]
      On the backup: 1 min. [lines 89-130]

A **halt** is one or more of a trip's stops, with everything between them. A stop joins the one before
if it begins at most 5 minutes after that one ended, and every position meanwhile is within 200 m of
where it did. Drift and scatter in a halt go under "Halted", and not "Under way". Those two and "Not
on record" make up the trip, though each distance is rounded on its own.

Add `--trip 2` or `--trip last` as well to print only that block. The table then has only that trip's
rows, with no `leg_m` in the first, and `total_nm` counts from there. "Not used" is still for the
whole log. If there's no such trip, the command exits with 2 and leaves the table's file alone.

## Thinning the table
Add `--every 60` to keep about a row a minute. It takes a number of seconds from 1 to 3600, and cuts
each UTC day into slots of that length from 00:00:00. The table keeps the first position in each slot
and the last of all, and no row without a position. `leg_m` is then the distance run since the kept
row before, and the other cells are as in the full table. With `--trip`, it's that trip's rows that
are thinned. What's printed still comes from the whole record.

The positions on both sides of each gap are kept too, so that every gap is still marked and no
`leg_m` spans one. These are some cells of the example's thinned table:

    time_utc              leg_m  total_nm  gap_before
    2027-01-08T00:02:00Z  143.6  1.480
    2027-01-08T00:02:40Z  451.9  1.724
    2027-01-08T00:03:40Z         1.724     silence
    2027-01-08T00:04:00Z  226.6  1.846

So a log with many gaps is thinned less. If that's because the recorder logs less often than
`gap_seconds`, raise that setting.

## Where it could mislead you
The timeline is a draft, so check it against what the crew remember. [NOTES.md](NOTES.md) has the
finer rules.

**The receivers**
- The main is believed even if it freezes. If it repeats one good sentence, the record ends a minute
  later. If it repeats a position while its time runs on, the trip is hidden.
- A main that comes and goes inflates the mileage, since each change of receiver adds the distance
  between the two.
- The backup's clock is checked against the main's, wherever the main's fixes around a backup fix are
  at most `gap_seconds` apart. That fix is set aside if it's over a minute outside them, whichever
  clock is wrong. The backup's other fixes go as the checked ones did, so one very late line can set
  the backup aside. Losing the main's fix meanwhile is a gap.
- A backup that can never be checked is believed, for its time and its date, and can invent a trip.
- The backup's times are never corrected. If its clock is seconds out, changing to it adds distance,
  and a short loss of fix by both receivers can read as a change to the backup, with no gap. A loss
  can go unmarked if the backup's fixes on each side of it, by its own clock, are at most
  `gap_seconds` apart.
- A change to the backup can read "nothing usable from the main" if the main's "no fix" lines have a
  blank time.

**Reading the log**
- Two receivers with the same talker ID and no tags are read as one. A line whose tag the station's
  file doesn't name is read by its talker ID.
- A GGA with quality 9 counts as a lost fix.
- Lines that end in CR alone are read as one line.
- `--track` can overwrite a log that's piped in, since the command can't see where that came from.

**Times and dates**
- Times are UTC, even in summer. The main's date is believed, even after a GPS week rollover.
- `--date` is believed if nothing in the log dates the first fix, so one that's a day late can put
  the launch after the return.
- An undated log that's given twice is read as two callouts.
- A wrong time on a "no fix" line is believed if it happens to run on from a fix or lead up to one.
  It can then put undated fixes on a later day, or hide a short loss.
- A receiver's time may stick when it loses its fix. A "no fix" that gives its receiver's last time
  again is a **repeat**. It's still a loss of fix, but says nothing about the time or the day of any
  other line.
- If the recorder restarts on another day, up to a minute earlier in the day, and the fixes after
  that have no date, the two days can be merged. A lost fix may then cancel a good one.
- A restart on another day, within `gap_seconds` of the same time of day, is only seen where a
  receiver's date changes, or the main confirms the backup's with no break. Lines before that join
  the earlier day, so a distance may be claimed across the break, and a lost fix may cancel a good
  one. That's likelier with a large `gap_seconds`.

**Trips, stops and halts**
- A gap of over six hours ends a trip, even if the boat was really at sea throughout. Two callouts
  with no such gap and no position at home between them are one trip.
- One stray position makes a launch or a return if nothing undoes it in under 10 seconds. That can
  happen at either end of the record, just before a gap, or if positions are 10 seconds or more apart.
- There's no limit on how far a stop drifts in all. A speed that's always 0.0 makes the trip one stop.
  A receiver that gives no speed, and positions only to 0.01', makes a steady 2 knots look like a stop.
- Scatter can hide a stop if few fixes give a speed.
- Frequent gaps or a wild position can shorten, split or hide a halt. Each of its stops has to last
  `stop_seconds` with no gap or long leg in it, and one position over 200 m away keeps two stops
  apart. Whatever is recorded outside a halt counts as "Under way".

**The table**
- The last position can take a much later depth, if the sounder runs on after the receivers stop.
- A thinned table doesn't show a loss of fix at the log's end.

## What's proved, and what's tested
`stet prove` checks the proofs, and `stet test --scripts` runs the tests.

The proofs hold for every log and station's file. They start at the lines as they were read, and end
at the track, the entries and the totals that the program works out. They don't say that a record is
written at all. **A line marked "full table only" doesn't describe a table that's saved with `--trip`
or `--every`,** since those leave rows out and change `leg_m` or `total_nm`. What's proved of those
tables is under "One trip, or a thinned table".

Two jobs that many of the rules below rely on are only tested:

- **Noticing a lost fix is only tested.** The proofs cover a loss once it's been put in a second of
  the track, but not which lines report one, or that each is put in its own second and cited by its
  own line. So it's only tested that the backup's clock doesn't move or drop a loss that the main
  reports, and that where the log's times run on unbroken, a loss never cancels another day's fix.
  It's also only tested that a repeat never changes the day of a fix, or which row has a heading or a
  depth.
- **Writing it all out is only tested.** That's the wording and the printed figures, which rows the
  table has, and every cell but `leg_m`, `total_nm` and `gap_before`. So the times, positions and line
  numbers are proved as they're worked out, and only tested as they're written.

**Positions**
- Proved: every position in the track comes from the line that it names. That line has the right
  checksum, calls its fix valid, is from that receiver by the station's file, and has that position
  and that time of day. If the main receiver gave a date with the fix, it's on that date.
- Proved, full table only: if a line was read as a fix from the main, the track has the main's
  position at that time of day, unless the main also calls that time of day invalid. A fix from the
  backup likewise means that there's a position, unless the backup disowns it, it's set aside for the
  backup's clock, or the main is only silent between two fixes at most `gap_seconds` apart.
- Proved: a line that's set aside for the backup's clock never gives a position, and is never a fix
  from the main.
- Proved: if the main gave a date in the same sentence as its fix, that second's date is put down to
  a line of the log, and is never called assumed.
- Only tested: that good lines are accepted, which of the backup's fixes fail the clock check, whether
  its dates disagree, and reading angles, speeds, dates and tags. So is the date of any other fix, as
  from a ZDA or across midnight, a break or a loss of fix, and saying when a date is a guess.

**Distances and gaps**
- Proved, full table only: if two positions are more than the station's `gap_seconds` apart, or have
  a `no_fix` row between them, or are a jump apart, the track marks a gap and its total doesn't grow.
  There are no other gaps.
- Proved, full table only: a second that has a loss of fix from the main, and no fix from the backup,
  is a `no_fix` row, unless the backup is only silent between two fixes at most `gap_seconds` apart.
- Proved, full table only: each leg is the distance between its two positions, and the total is the
  sum of the legs. The `leg_m` and `total_nm` cells show those, and a row after a gap has a
  `gap_before` and no `leg_m`.
- Proved: a trip's distance is the sum of its own legs, and its count of gaps is that of the gaps in
  it, including one of at most six hours that the launch fell in.
- Only tested: the formula for a distance, and which reason a gap is given.

**The timeline**
- Proved: a launch, a return or a crossing is at the first position on the far side of the edge,
  isn't undone in under 10 seconds, and cites just the fix on each side. If there's a gap between
  them, the entry is marked so.
- Proved: a trip runs from a launch to the next return, or from or to an end of the record or a gap
  of over six hours, and never takes in such a gap. Apart from those gaps, every leg that starts
  away from home is in a trip.
- Proved: a stop has no gap in it, and lasts at least `stop_seconds`. If the receiver gave a speed
  at its start, that's below `stop_knots`. No leg of it is longer than 100 m plus what `stop_knots`
  would cover, and the boat is never at home for 10 seconds of it. "Under way again" is at a fix
  that shows the boat moving, by its speed or by the leg to it.
- Proved: a stop, a trip or a gap cites the shortest span of lines that has all its fixes, and every
  entry cites the fix that gives it its time and place.
- Proved: a change to the backup says that the main has no fix just when a loss was noticed since
  the last position and within six hours, and then it cites such a loss.
- Proved: every gap has an entry. So does every launch, return and crossing between two states that
  each last 10 seconds.
- Only tested: whether a position is in an area, which home area is named, where a stop begins, that
  the boat is slow for the rest of it and that it ends on time, that no stop or change of receiver
  is missing, that a change to the backup cites the first of those losses, and that the entries are
  in order, with none repeated.

**The summary**
- Proved: each trip has one block. Its times under way, halted and not on record add up to exactly
  the time in its "Trip" entry, and before rounding, the distances add up to its distance.
- Proved: each total has just the steps that it should, and cites the shortest span of lines that
  has them. An area's time is that of the trip's legs with both ends inside. So a gap never counts as
  time under way, halted, in an area or on the backup.
- Proved: every stop that's found is in exactly one halt. It shares that with the trip's stop before
  it just when the rule of 5 minutes and 200 m says so. A halt runs from the start of a stop to the
  end of one, and cites the shortest span of lines that has its fixes.
- Only tested: that no area, launch or return is missing from a block, the rest of those entries, a
  halt's count of gaps, its "Already" and "at least", the order of the entries, and which trip
  `--trip` picks.

**One trip, or a thinned table**
- Proved: each position that `--every` keeps is one of the full table's, with the same time, fix, line
  and total, and none is kept twice. The last position is kept, so no mileage is lost. After the first
  row, each leg is just what the total has grown by.
- Proved: `--every` keeps the positions on both sides of each gap, and the later one has the gap's
  mark and no leg. With `--trip` as well, both of these rules hold among the trip's positions, before
  `total_nm` is counted again from the first of them.
- Only tested: which other positions are kept, that the first row has no `leg_m`, and that what's
  printed doesn't change. So is all that `--trip` does to the table, which is finding the trip's rows
  and counting `total_nm` from the first.

**Files**
- Proved: a file is only saved after a check that it's neither the log nor the station's file, as
  those are named on the command line.
- Only tested: reading the station's file, splitting the log into lines, headings and depths, that a
  wrong `--trip` or `--every` saves nothing, and that no input crashes it.

The tests compare generated logs with plain models of the whole table and of every printed entry.
Those logs have various settings, headings, depths, wild positions and breaks of up to three days, but
their boat only sails north and south. The same logs are also jumbled, to look for invented positions
and distances. Others give the backup a wrong clock or date, make the main's lines late, go for days
with no fix, make a receiver's time stick, or restart the recorder at the same time on a later day. A
script runs a log of a million lines, which takes about a second and 230 MB. All the test logs are
made up, so the program hasn't met a real recorder yet.

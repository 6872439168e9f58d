# Reviews
Of the bugs below, 4 and 7 are still open, and the others have been mended. Bug 5's short log is a
restart less than a minute earlier in the day, which README.md gives as a limit.

## 2027-01-08, at 837bf67
Four bugs were found. None is in `--every`, and the first three share one setting: a backup whose
clock is out by more than `gap_seconds`, but within the minute that the clock check allows. A set on
GPS time is 18 seconds ahead.

**Tried, and nothing wrong found:** 1,200 random logs with midnights, breaks, wild positions and odd
fields, each with and without `--every`, some with `--summary` or `--trip` (no panic, and each thinned
table agreed with its full one); 16 edge and odd values of `--every`; `--track` as a link or another
name for an input, or a place that can't be written; a full standard output; a log that's cut short,
given twice or has 80 MB of zeros in it; and the table fed back in as a log. Three days of log, a
million lines, take 1 s, or 18 s with ten polygons of 2,000 corners.

Each case below is run as `tmp/main LOG --station example/station.json --track tmp/track.csv`. A
"whole callout" is 14 minutes of fixes, one a second from each receiver.

### Bugs, worst first
**1. A backup with a wrong date invents a second trip, with no warning.**

    $GPRMC,120000,A,5005.7302,N,00530.0000,W,10.0,180.0,070127,,,A*5A
    $GNRMC,120018,A,5005.7302,N,00530.0000,W,10.0,180.0,240507,,,A*4A
    $GPRMC,120001,A,5005.7275,N,00530.0000,W,10.0,180.0,070127,,,A*5A

- Right: one trip, on 2027-01-07, with the backup's dates under "Not used". NOTES.md says "If the
  backup's date ever disagrees with the main's, none of the backup's dates is used." Here it's a GPS
  week rollover behind, on a line between two of the main's. With the backup 5 or 10 seconds ahead,
  the program gets this right.
- Seen: a trip on 2007-05-24, a "GAP of 172031 h 59 min 42 s", and then the real trip, which
  `--summary` calls "Trip 2 of 2". There's no "Not used". A whole callout is written up twice, with
  its launch, stop and return, whether the backup is 18 seconds ahead or behind.
- Also seen with both clocks right, if the recorder logs one receiver at a time and takes 15 seconds
  to change over. The backup's part of the callout, with its only stop, goes to 2007, and the real
  trip has 0.76 of its 1.56 nm.

**2. Distance is claimed across a loss of fix, and no gap is marked.**

    $GPRMC,120000,A,5005.7302,N,00530.0000,W,10.0,180.0,070127,,,A*5A
    $GNGGA,120018,5005.7302,N,00530.0000,W,1,09,1.0,3.1,M,51.0,M,,*4A
    $GPRMC,120001,V,,,,,,,070127,,,N*52
    $GNGGA,120019,,,,,0,00,,,M,,M,,*73
    $GPRMC,120002,A,5005.7248,N,00530.0000,W,10.0,180.0,070127,,,A*57
    $GNGGA,120020,5005.7248,N,00530.0000,W,1,09,1.0,3.1,M,51.0,M,,*4E

- Right: a `no_fix` row at 12:00:01, and `lost_fix` with no `leg_m` at 12:00:02. The main says that
  it has no fix at 12:00:01, which runs on from its own fix, and the backup has none then (SPEC.md,
  and rule 2 in NOTES.md). With the backup's clock right, the program gives that gap.
- Seen: no row at 12:00:01, and `leg_m` 10.0 at 12:00:02. Line 3 isn't under "Not used", but is cited
  for a change to the backup at 12:00:18.
- In a whole callout where both receivers lose their fix for 5 seconds, the rows say `between_fixes`,
  a 30 m leg spans them, and the timeline has no gap. That's so with the backup 18 or 60 seconds
  ahead, or 11, 18 or 60 behind.
- If only the main loses its fix for 5 seconds, the backup isn't used, against rule 4. If it's for a
  minute, with the backup 18 seconds ahead, the entry reads "nothing usable from the main" and cites
  no loss, though the main reported one every second.

**3. A fix that has its own date is said to have none.**

    $GPRMC,120000,A,5005.7302,N,00530.0000,W,10.0,180.0,070127,,,A*5A
    $GNGGA,120018,5005.7302,N,00530.0000,W,1,09,1.0,3.1,M,51.0,M,,*4A
    $GPRMC,120001,A,5005.7275,N,00530.0000,W,10.0,180.0,070127,,,A*5A
    $GPRMC,120018,A,5005.7302,N,00530.0000,W,10.0,180.0,070127,,,A*53

- Right: the row at 12:00:18 is the main's, from line 4, which gives the date. So its `date_from` is
  a line, as README.md says, and its day's heading is plain.
- Seen: `date_from` is `assumed`, and the heading is "2027-01-07 (date assumed: this part of the log
  has none)". In a whole callout the launch, the stop and the return are all under that heading,
  though each comes from a dated line of the main's.

**4. The backup's date overrules `--date`.** Run this with `--date 2027-01-07`:

    $GPGGA,120018,5005.7302,N,00530.0000,W,1,09,1.0,3.1,M,51.0,M,,*54
    $GNRMC,120018,A,5005.7302,N,00530.0000,W,10.0,180.0,240507,,,A*4A

- Right: a record for 2027-01-07. README.md says that `--date` can't overrule the main's date, and
  "Otherwise `--date` is believed too". The main gives none here. If the refusal is meant, then it's
  README.md that's wrong.
- Seen: exit 1, "--date disagrees with the date on line 2 of the log". Without `--date` the callout
  is put on 2007-05-24, so there's no way to get the right date.

### For the owner to decide
These follow the written rules, but could hurt a user.

- **A backup 18 seconds out costs the headings and depths.** With those logged after both fixes, only
  66 of a whole callout's 858 rows had a heading. The rest are listed as "the time isn't known". One
  minute on that backup also made 1.56 nm into 1.65, with no warning.
- **A main that sticks, repeating one good sentence, ends the record a minute later.** The healthy
  backup is set aside for its clock, so the stop and the return were lost. "Not used" does list it.
- **An undated log that's given twice becomes two callouts,** a day apart. So does a main's log with
  the backup's undated one joined on after it. In an undated log, one line repeated 100 seconds late
  moves the rest to the next day. Each has the "date assumed" heading.
- **A log that's piped in can be overwritten,** as in `cat log | tmp/main /dev/stdin --track log …`.
  The program can't see where a pipe comes from, but rule 6 makes no exception.
- **A thinned table doesn't show a loss of fix that lasts to the end of the log.** It just ends at
  the last position. The timeline does say that the return is not on record.

A case was tried for each heading under "Where it could mislead you" in README.md. The owner has
already accepted most of those limits. These gave a wrong answer with no warning:
- A receiver that always gives its speed as 0.0 made a whole 1.56 nm trip one stop. With no speed and
  positions to 0.01', so did 0.33 nm at 2 knots.
- Two dropped fixes in a 2-minute stop removed the halt, and it counted as "Under way".
- One stray position just before a gap made a launch, a return and a trip.
- A backup an hour out, in lines that couldn't be checked, made a second trip.
- Undated fixes after a restart two days later, at the same time of day, joined the earlier trip.
- With two receivers on one talker ID, one's loss of fix cancelled 5 minutes of the other's fixes.

## 2027-01-08, again, at 11954ac
This one looked where the first didn't: logs of several days in which every clock is right, the lines
that report no fix, the areas' shapes and the station's file. Three more bugs were found, and are
numbered on from the four above, which aren't mended yet. The first of them loses whole callouts.

**Tried, and nothing wrong found:** 60,000 positions against 300 random polygons, in all four
hemispheres and across 180°, compared with a separate calculation; huge, repeated and ill-typed
settings; byte order marks and bytes that aren't UTF-8; years 0 and 9999; `-`, a folder or a
redirected input as a file; odd values of `--trip`; and 150,000 trips in one log (under 3 s). Also
2,500 random logs of up to three callouts, with mixed sentences, rates, late lines and losses of fix,
were compared with what really happened. The only fault was a leg across a loss of fix, as in bug 6,
in 28 logs that all had one receiver's lines late. Nothing panicked.

Cases are run as above. A "whole callout" is 14 minutes of fixes, one a second, and 1.60 nm.

### Bugs, worst first
**5. One day's "no fix" lines wipe out another day's callout, with no warning.** Lines 1 to 3 are
from 7 January. The recorder is switched on again on the 8th, and the backup is first to get a fix.

    $GPRMC,120000,A,5005.7302,N,00530.0000,W,10.0,180.0,070127,,,A*5A
    $GPRMC,120010,A,5005.7032,N,00530.0000,W,10.0,180.0,070127,,,A*5B
    $GPRMC,120020,A,5005.6762,N,00530.0000,W,10.0,180.0,070127,,,A*5B
    $GPRMC,120000,V,,,,,,,,,,N*50
    $GPRMC,120010,V,,,,,,,,,,N*51
    $GPRMC,120020,V,,,,,,,,,,N*52
    $GPRMC,120030,V,,,,,,,,,,N*53
    $GNGGA,120040,5006.0000,N,00530.0000,W,1,09,1.0,3.1,M,51.0,M,,*42

- Right: the main's three positions on 2027-01-07, and 100 m between them (rule 4 in NOTES.md). It
  called them valid and dated them, and its losses are from another day. README.md warns only of a
  restart within `gap_seconds` of the same time of day, and this one is 20 seconds off.
- Seen: all three are `no_fix` rows, and the record's "First position" is line 8's. It exits with 0,
  and there's no "Not used". Without lines 4 to 7, the three positions are there.
- Full size: a whole callout at 12:00 that the main dates. Next day both receivers have no fix from
  12:00 to 12:15, as in a boathouse, and then there's a callout on a backup that sends only GGA.
  `--summary` gives "Trip 1 of 1", which is the second. The first is gone.
- The later callout can be the one that's lost. Take a log of GGA alone, with `--date 2027-01-07`: a
  whole callout at 12:00, a timed "no fix" every second until 14:00 on the 9th, and another whole
  callout. It gives "Trip 1 of 1", and "Last position" at 12:13:59 on the 7th. None of the second
  callout's 840 good fixes is in the table, and nothing says so or that a date was assumed. Without
  the "no fix" lines, it gives both trips.

**6. Distance is claimed across a loss of fix, though both clocks are right.** The receivers leave the
time blank while they have no fix, and the main's line is written a second late.

    $GPRMC,120000,A,5005.7302,N,00530.0000,W,10.0,180.0,070127,,,A*5A
    $GNRMC,,V,,,,,,,,,,N*4D
    $GNRMC,120002,A,5005.7248,N,00530.0000,W,10.0,180.0,070127,,,A*49
    $GPRMC,,V,,,,,,,,,,N*53
    $GPRMC,120002,A,5005.7248,N,00530.0000,W,10.0,180.0,070127,,,A*57

- Right: a `no_fix` row at 12:00:01, and `lost_fix` with no `leg_m` at 12:00:02 (SPEC.md, and rule 2).
  Each receiver reports a loss before its fix of 12:00:02. With `120001` in lines 2 and 4, the program
  gives that gap.
- Seen: `leg_m` 10.0 at 12:00:02, and no gap. Line 4 becomes a `no_fix` row at 12:00:03, after the fix
  that ended the loss.
- In a whole callout with the main's lines 1, 2, 3 or 5 seconds late, a loss that's no longer than
  that gives no gap, and isn't under "Not used". If only the main loses its fix, for 3 seconds with
  its lines 3 late, the backup isn't used, against rule 4.
- Bug 2 has the same effect, but needs a wrong clock. README.md names only that way to miss a loss.

**7. The right `--date` is refused if the first fix is just after midnight.** This one is minor. Run
it with `--date 2027-01-08`:

    $GPZDA,235959,07,01,2027,00,00*48
    $GPGGA,000000,5005.7302,N,00530.0000,W,1,09,1.0,3.1,M,51.0,M,,*5E

- Right: a record for 2027-01-08. `--date` is "the UTC date of its first fix", and the log agrees.
- Seen: exit 1, "--date disagrees with the date on line 1 of the log". The wrong date, 2027-01-07, is
  accepted, and the fix is then put on the 8th.

### For the owner to decide
These follow the written rules, or could be read that way, but could hurt a user. Only the last is
shown under "Not used".

- **A main whose fix comes and goes inflates the mileage.** Each change of receiver adds the distance
  between the two. With them 8 m apart and the main lost every other second, 1.60 nm became 3.73, with
  0.77 nm while halted, and the timeline had over 800 entries.
- **A tag that the station's file doesn't name is read by its talker ID.** With `"main": ["GP"]`, a
  third set's `\s:ais*hh\$GPRMC` lines with no fix cancelled 5 minutes of the main's fixes and the
  only stop, though the main's had a tag of their own. README.md warns only of sets with no tags.
- **A GGA with quality 9 counts as a lost fix,** though some makes use 9 for a satellite-corrected
  one. It also cancels that second's valid RMC, so 8 minutes of fixes became "no receiver had a fix".
- **Scatter can hide a stop if few fixes give a speed.** With GGA every second, RMC every 5 and 3 m of
  random scatter, a 3-minute stop was missed, though every RMC in it said 0.0 knots.
- **A depth can be given to a position from long before.** If the receivers die and the other
  instruments run on to the log's end, the last position gets the first depth that follows, even one
  3,600 lines later.
- **One late line can set a healthy backup aside for good.** A backup line that was repeated 79
  seconds late, just before the main died, cost the remaining 12 minutes of a callout.

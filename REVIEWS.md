# Reviews

## 2027-01-08, at 837bf67
Four bugs were found. None is in `--every`, and the first three share one setting: a backup whose
clock is out by more than `gap_seconds`, but within the minute that the clock check allows. A set on
GPS time is 18 seconds ahead.

**Tried, and nothing wrong found:** 1,200 random logs with midnights, breaks, wild positions and odd
fields, each with and without `--every`, some with `--summary` or `--trip` (no panic, and each thinned
table agreed with its full one); 16 edge and odd values of `--every`; `--track` as a link or another
name for an input, or a place that can't be written; a full standard output; a log that's cut short,
given twice or has 80 MB of zeros in it; and the table fed back in as a log. Three days of log, a
million lines, take 1 s, or 18 s with ten polygons of 2,000 corners.

Each case below is run as `tmp/main LOG --station example/station.json --track tmp/track.csv`. A
"whole callout" is 14 minutes of fixes, one a second from each receiver.

### Bugs, worst first
**1. A backup with a wrong date invents a second trip, with no warning.**

    $GPRMC,120000,A,5005.7302,N,00530.0000,W,10.0,180.0,070127,,,A*5A
    $GNRMC,120018,A,5005.7302,N,00530.0000,W,10.0,180.0,240507,,,A*4A
    $GPRMC,120001,A,5005.7275,N,00530.0000,W,10.0,180.0,070127,,,A*5A

- Right: one trip, on 2027-01-07, with the backup's dates under "Not used". NOTES.md says "If the
  backup's date ever disagrees with the main's, none of the backup's dates is used." Here it's a GPS
  week rollover behind, on a line between two of the main's. With the backup 5 or 10 seconds ahead,
  the program gets this right.
- Seen: a trip on 2007-05-24, a "GAP of 172031 h 59 min 42 s", and then the real trip, which
  `--summary` calls "Trip 2 of 2". There's no "Not used". A whole callout is written up twice, with
  its launch, stop and return, whether the backup is 18 seconds ahead or behind.
- Also seen with both clocks right, if the recorder logs one receiver at a time and takes 15 seconds
  to change over. The backup's part of the callout, with its only stop, goes to 2007, and the real
  trip has 0.76 of its 1.56 nm.

**2. Distance is claimed across a loss of fix, and no gap is marked.**

    $GPRMC,120000,A,5005.7302,N,00530.0000,W,10.0,180.0,070127,,,A*5A
    $GNGGA,120018,5005.7302,N,00530.0000,W,1,09,1.0,3.1,M,51.0,M,,*4A
    $GPRMC,120001,V,,,,,,,070127,,,N*52
    $GNGGA,120019,,,,,0,00,,,M,,M,,*73
    $GPRMC,120002,A,5005.7248,N,00530.0000,W,10.0,180.0,070127,,,A*57
    $GNGGA,120020,5005.7248,N,00530.0000,W,1,09,1.0,3.1,M,51.0,M,,*4E

- Right: a `no_fix` row at 12:00:01, and `lost_fix` with no `leg_m` at 12:00:02. The main says that
  it has no fix at 12:00:01, which runs on from its own fix, and the backup has none then (SPEC.md,
  and rule 2 in NOTES.md). With the backup's clock right, the program gives that gap.
- Seen: no row at 12:00:01, and `leg_m` 10.0 at 12:00:02. Line 3 isn't under "Not used", but is cited
  for a change to the backup at 12:00:18.
- In a whole callout where both receivers lose their fix for 5 seconds, the rows say `between_fixes`,
  a 30 m leg spans them, and the timeline has no gap. That's so with the backup 18 or 60 seconds
  ahead, or 11, 18 or 60 behind.
- If only the main loses its fix for 5 seconds, the backup isn't used, against rule 4. If it's for a
  minute, with the backup 18 seconds ahead, the entry reads "nothing usable from the main" and cites
  no loss, though the main reported one every second.

**3. A fix that has its own date is said to have none.**

    $GPRMC,120000,A,5005.7302,N,00530.0000,W,10.0,180.0,070127,,,A*5A
    $GNGGA,120018,5005.7302,N,00530.0000,W,1,09,1.0,3.1,M,51.0,M,,*4A
    $GPRMC,120001,A,5005.7275,N,00530.0000,W,10.0,180.0,070127,,,A*5A
    $GPRMC,120018,A,5005.7302,N,00530.0000,W,10.0,180.0,070127,,,A*53

- Right: the row at 12:00:18 is the main's, from line 4, which gives the date. So its `date_from` is
  a line, as README.md says, and its day's heading is plain.
- Seen: `date_from` is `assumed`, and the heading is "2027-01-07 (date assumed: this part of the log
  has none)". In a whole callout the launch, the stop and the return are all under that heading,
  though each comes from a dated line of the main's.

**4. The backup's date overrules `--date`.** Run this with `--date 2027-01-07`:

    $GPGGA,120018,5005.7302,N,00530.0000,W,1,09,1.0,3.1,M,51.0,M,,*54
    $GNRMC,120018,A,5005.7302,N,00530.0000,W,10.0,180.0,240507,,,A*4A

- Right: a record for 2027-01-07. README.md says that `--date` can't overrule the main's date, and
  "Otherwise `--date` is believed too". The main gives none here. If the refusal is meant, then it's
  README.md that's wrong.
- Seen: exit 1, "--date disagrees with the date on line 2 of the log". Without `--date` the callout
  is put on 2007-05-24, so there's no way to get the right date.

### For the owner to decide
These follow the written rules, but could hurt a user.

- **A backup 18 seconds out costs the headings and depths.** With those logged after both fixes, only
  66 of a whole callout's 858 rows had a heading. The rest are listed as "the time isn't known". One
  minute on that backup also made 1.56 nm into 1.65, with no warning.
- **A main that sticks, repeating one good sentence, ends the record a minute later.** The healthy
  backup is set aside for its clock, so the stop and the return were lost. "Not used" does list it.
- **An undated log that's given twice becomes two callouts,** a day apart. So does a main's log with
  the backup's undated one joined on after it. In an undated log, one line repeated 100 seconds late
  moves the rest to the next day. Each has the "date assumed" heading.
- **A log that's piped in can be overwritten,** as in `cat log | tmp/main /dev/stdin --track log …`.
  The program can't see where a pipe comes from, but rule 6 makes no exception.
- **A thinned table doesn't show a loss of fix that lasts to the end of the log.** It just ends at
  the last position. The timeline does say that the return is not on record.

A case was tried for each heading under "Where it could mislead you" in README.md. The owner has
already accepted most of those limits. These gave a wrong answer with no warning:
- A receiver that always gives its speed as 0.0 made a whole 1.56 nm trip one stop. With no speed and
  positions to 0.01', so did 0.33 nm at 2 knots.
- Two dropped fixes in a 2-minute stop removed the halt, and it counted as "Under way".
- One stray position just before a gap made a launch, a return and a trip.
- A backup an hour out, in lines that couldn't be checked, made a second trip.
- Undated fixes after a restart two days later, at the same time of day, joined the earlier trip.
- With two receivers on one talker ID, one's loss of fix cancelled 5 minutes of the other's fixes.

# Notes

## Open questions about the spec
None.

## Rules that must always hold
1. A sentence with a bad checksum or an invalid fix never gives the boat a position.
2. Every gap is marked, even in a thinned table, which keeps both sides of each. No distance is
   claimed across a gap, and it never counts as time under way, halted, in an area or on the backup.
3. Every timeline entry cites the source lines that support it.
4. The main receiver's position is used whenever it has one. When it loses its fix, the backup's is,
   unless that's listed for the backup's clock. A fix that's so listed never gives the boat a
   position, and is never the main's.
5. A trip that runs past midnight carries on into the next day. A date that's a guess says so, and a
   fix that the main dated is never called assumed.
6. The recorder's log and the station's file are never overwritten. README.md gives the one limit,
   which is a log that's piped in.
7. No trip takes in a gap of more than six hours, and splitting a trip loses none of its recorded
   distance.
8. A trip's time under way, halted and not on record add up to exactly its time, and before
   rounding, the distances add up to its distance.
9. Every stop is in exactly one halt.
10. Thinning invents nothing and loses no mileage. Every position was really recorded, at that time
    and on the line that it names, and the last one's `total_nm` is the same as in the full table.
11. The main's loss of fix is put at its own time, whatever the backup's clock says.
12. Where the log's times run on unbroken, a loss of fix never cancels another day's fix.
13. A repeat never changes the day of a fix, or which row has a heading or a depth.

## Other rules
Two times are "within a gap" if they're at most `gap_seconds` apart. Any longer step is a break.

### Lines
- A line is one sentence, with an optional tag block. One with no checksum, or with other text in
  front of it, is set aside. So is a valid fix that has a field out of range.
- Estimated (dead reckoning), manual and simulated fixes aren't valid, and nor is exactly 0 N 0 E.
- A GLL or a GGA that has a position but no status is set aside, and isn't a lost fix.
- A fix from a receiver that the station's file doesn't name is set aside. Headings and depths are
  taken from any instrument.
- Two-digit years are from 1980 to 2079. A leap second counts as the second before it.

### The backup's clock
- The main's fixes around a backup fix are the nearest in the log's order. Whether they're within a
  gap goes by the main's dates too, where it gives them. The backup fix is then judged by its time of
  day alone, the short way round the clock.
- An unchecked fix goes as the last checked one before it did, or else as the first after it.
- A fix that fails is as if its line were blank, and is listed last under "Not used".

### Dates
- A ZDA counts only if it follows its receiver's fix for the same second, or if it leads up to one
  within a gap and doesn't follow a loss of fix, even a repeat. A receiver with no fix never sets the
  date.
- A date covers the whole unbroken stretch that it's in. A stretch with no date is assumed to follow
  the one before it within a day, unless its time is at most a minute earlier. At the start of the
  log, it's assumed to come within a day before the next. The same goes if it leads up to a date by
  breaks of at most an hour, and there's been a longer break since the last date.
- In dating an undated fix, a believed "no fix" time counts as a fix's does, so it can fill a break or
  show that a day has passed. It doesn't count between two of the other receiver's fixes that are
  within a gap, unless the times between them go right round the clock.
- If the recorder comes back on another day within a gap of the same time, the later stretch begins
  with the second of its first date, and takes the undated lines and lost fixes of that second too.
- If the backup's date ever disagrees with the main's, none of the backup's dates is used. They're
  compared within an unbroken stretch, and at each backup fix that's checked and passes, against the
  main's fixes around it. Those may be dated by any of the main's own lines with no break between,
  or by `--date` if the log's first fix is the main's and nothing dates it, but not by a guess.
- A dated backup fix that leads up, with no break, to a main fix of the same date belongs to that
  date, and is no disagreement. Counting on past midnight is the same date for this.
- A row whose fix has a date that's used has a line of the log as its `date_from`. So does a fix from
  the main if the main's ZDA gives that very second and date.

### Which second a line goes in
- A "no fix" keeps its time if that's believed, which is where it runs on from a fix or leads up to
  one, by steps within a gap through either receiver's lines. If that's its own receiver's fix, it
  goes by the other's day only if the other's times carried on from that fix, or have covered more
  than a gap since.
- A repeat gives the same second as the last fix or "no fix" from its receiver, passing over blank
  times. It's believed just when the line that it repeats is, and takes its day as any loss does. But
  once a loss has been repeated while the other's latest time was more than a gap away, the repeats
  stay on its day.
- A heading, a depth or any other "no fix" takes the latest time before it. It's set aside if there's
  none, or if the next time is more than a gap away. But between two of the main's times that are
  within a gap, a heading or a depth then takes the first of them.
- While the two clocks differ, such a "no fix" takes its own receiver's last time instead. They differ
  from when one receiver's times run on across a break that the other's line makes, until the two
  agree or either one's own times break.
- If that puts it in or after the second of its receiver's next fix, with no break between, it goes in
  the second before that fix. If its receiver has a fix in the second that it comes to, it goes in the
  next, and it never cancels a fix. So it may be put late, if its receiver's lines are late or the
  other's clock is ahead by at most a gap.

### The track
- Rows are in order of time, so a line that's given twice adds nothing. A second keeps each receiver's
  first fix, or its first with a speed, the first depth, and the first heading, or the first true one.
- A "no fix" whose time is believed, even a repeat, cancels its receiver's fix in that second.
- The backup isn't used while the main is only silent between two fixes that are within a gap.
- A jump is a leg longer than 100 m plus what 100 knots would cover.
- Distance includes drift and the receiver's scatter while the boat lies still.

### The timeline
- A crossing or a change of speed that's undone in under 10 seconds is left out. Where the speed keeps
  crossing the limit, as in a swell, a change also counts if most positions within 30 seconds each
  way agree with it.
- A change to the backup cites the main's first loss of fix since the last position, passing over
  any that's more than six hours before it. If there's none, it reads "nothing usable from the
  main", and cites the main's last position.
- A stop's speed is the receiver's, or else comes from the positions over 3 seconds each way, or
  over one leg if no other position is that near. With no speed given, it doesn't end until a leg is
  as fast as `stop_knots`.
- Time at home is never part of a stop. One that ends by creeping home has no "Under way again".
- A trip is timed and measured from its first position away from home.
- A gap of over six hours ends a trip at the last position before it. If the boat is away from home
  after it, another begins at the first position there. Both are "as far as it was recorded".
- Where areas overlap, each has its own entries. A position is named by a home area first, and then
  by the first in the station's file.

### The summary
- A block's entries are in order of time, and then: the launch, areas in the station's order, a
  halt, the return, the trip.
- A trip has the launch at its first position, even one that fell in a gap of over six hours. If
  there's none, the launch "is not on record", even if that position is a stray one at home. A return
  that fell in such a gap is after the trip's last position, so it's in no block.
- Being in an area goes by the whole log's crossings, with their 10-second rule. A visit is a run of
  the trip's positions inside, and a gap doesn't split it. The entry cites the shortest span of lines
  that has them all.
- The 200 m that joins two stops is measured to the millimetre, like a leg.
- A halt is "Already halted" if its first stop is "Already stopped", and lasts "until at least" if a
  gap or the record's end follows it. It counts only the gaps between its own positions.
- A step from one of a trip's positions to the next is not on record if it's a gap, or else halted
  if both its ends are in one halt, or else under way. A gap that the launch fell in is no step.
- "On the backup" is the time of the steps that aren't gaps and end at a backup position.
- A total cites both ends of each step. One with no steps is left out, and so is the heading if none
  is left.

### `--trip` and `--every`
- Their numbers are in digits alone, which may begin with zeros. A wrong or missing value of `--every`
  is refused with its range, before any file is read.
- With `--trip`, the table's first row keeps its `gap_before`.
- A thinned row's `leg_m` is the sum of the legs since the kept row before, rounded once.
- In a thinned table, a loss of fix shows only in the next position's `gap_before`, so one before the
  first position doesn't show.

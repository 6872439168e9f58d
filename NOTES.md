# Notes

## Open questions about the spec
None.

## Rules that must always hold
1. A sentence with a bad checksum or an invalid fix never gives the boat a position.
2. No distance is claimed across a gap in the record, and every gap is marked, even in a thinned
   table, which keeps both sides of each.
3. Every timeline entry cites the source lines that support it.
4. The main receiver's position is used whenever it has one. When it loses its fix, the backup's is,
   unless the backup's clock disagrees with the main's.
5. A trip that runs past midnight carries on into the next day, and a date that's a guess says so.
6. The recorder's log and the station's file are never overwritten.
7. No trip takes in a gap of more than six hours, and splitting a trip loses none of its recorded
   distance.
8. A fix that's listed for the backup's clock never gives the boat a position, and that check never
   sets aside a fix from the main.
9. A trip's time under way, halted and not on record add up to exactly its time, and before
   rounding, the distances add up to its distance.
10. A gap never counts as time under way, halted, in an area or on the backup.
11. Every stop is in exactly one halt.
12. Every position in a thinned table was really recorded, at that time and on the line that it
    names. Nothing is averaged or filled in.
13. Thinning loses no mileage: the last position's `total_nm` is the same with or without it.
14. Where the log's times run on unbroken, a loss of fix never cancels another day's fix.
15. The main's loss of fix is put at its own time, whatever the backup's clock says.
16. A fix that the main dated is never called assumed.
17. A repeat never changes the day of a fix.
18. A repeat never changes which row has a heading or a depth.

## Other rules
### Lines
- A line is one sentence, with an optional tag block. One with no checksum, or with other text in
  front of it, is set aside. So is a valid fix that has a field out of range.
- Estimated (dead reckoning), manual and simulated fixes aren't valid, and nor is exactly 0 N 0 E.
- A GLL or a GGA that has a position but no status is set aside, and isn't a lost fix.
- A fix from a receiver that the station's file doesn't name is set aside. Headings and depths are
  taken from any instrument.

### The backup's clock
- A backup fix is checked if the nearest main fixes before and after it, in the log's order, are at
  most a gap apart. That goes by the main's dates too, where it gives them.
- It fails if its time of day is more than 60 seconds before the earlier of those two times or after
  the later, the short way round the clock.
- An unchecked fix goes as the last checked one before it did, or else as the first after it. If
  none is checked, the backup is believed.
- A fix that fails is as if its line were blank, and is listed last under "Not used". So if the main
  loses its fix meanwhile, that's a gap. The backup's times are never corrected.

### Moments and dates
- A moment is a whole second, and moments are put in order of time, so repeated lines add nothing.
- A moment keeps each receiver's first fix, or its first with a speed, the first depth, and the
  first heading, or the first true one. A receiver that also calls that second invalid has no fix in
  it.
- A heading or a depth takes the latest time before it. It's set aside if there's none, or if the
  next time is more than a gap away. But between two of the main's times at most a gap apart, it then
  takes the main's time before it.
- A row whose fix has a date that's used has a line of the log as its `date_from`. So does a fix from
  the main if the main's ZDA gives that very second and date.
- A receiver with no fix never sets the date, and its time is believed only where it runs on from a
  fix or leads up to one, by steps of at most a gap through either receiver's lines. Otherwise its
  sentence is placed by the lines around it, if it can be.
- A "no fix" that runs on from its own receiver's fix, or leads up to one, counts at that time
  whatever the other's clock says. It goes by the other's day only if the other's times carried on
  from that fix, or have covered more than a gap since.
- A "no fix" with a blank time, or one that isn't believed, takes the latest time before it as a
  heading does, or the next second if its receiver has a fix in that one. If that's in or after the
  second of its receiver's next fix, with no break between, it goes in the second before that fix. It
  never cancels a fix. It may be put late, if its receiver's lines are late or the other's clock is
  ahead by at most a gap.
- While the two clocks differ, such a line goes by its own receiver's last time and not the other's.
  They differ from when one receiver's times run on across a break that the other's line makes, until
  the two agree or either one's own times break.
- When an undated fix's day is worked out, a believed "no fix" time counts as a fix's does, so it can
  fill a break or show that a day has passed. It doesn't count between two of the other receiver's
  fixes at most a gap apart, unless the times between them go right round the clock. It never changes
  a date that a receiver gives, or the check of the backup's clock.
- A ZDA counts only if it follows its receiver's fix for the same second, or if it leads up to one
  within a gap and doesn't follow a loss of fix.
- A date covers the whole unbroken stretch that it's in. A stretch with no date is assumed to follow
  the one before it within a day, unless its time is at most a minute earlier. At the start of the
  log, it's assumed to come within a day before the next. The same goes if it leads up to a date by
  breaks of at most an hour, and there's been a longer break since the last date.
- A dated backup fix that leads up, with no break, to a main fix of the same date belongs to that
  date, and is no disagreement. Counting on past midnight is the same date for this.
- If the recorder comes back on another day within a gap of the same time, the later stretch begins
  with the second of its first date. Undated lines and lost fixes before that join the earlier day,
  and those in that second or after it go on the new one.
- If the backup's date ever disagrees with the main's, none of the backup's dates is used. They're
  compared within an unbroken stretch, and at each backup fix that's checked and passes, against the
  main's fixes around it. Those may be dated by any of the main's own lines with no break between,
  or by `--date` if the log's first fix is the main's and nothing dates it, but not by a guess.
- Two-digit years are from 1980 to 2079. A leap second counts as the second before it.

### Repeats
- A "no fix" is a repeat if it gives the same second as the last time that its own receiver gave, on
  a fix or a "no fix". Blank times, ZDAs and fixes that fail the clock check are passed over.
- A repeat says nothing about the time or the day of a fix, a heading, a depth or the other
  receiver's loss, so the rules above pass over its time. It's still a loss of fix, and a ZDA that
  follows it doesn't count.
- Its time is believed just when that of the line it repeats is. It then stays in the second that it
  names, and cancels its receiver's fix there.
- It goes by the other receiver's day as any loss does, so that rule 14 holds. But once a loss has
  been repeated while the other's latest time was more than a gap away, the repeats stay on its day.

### The track
- The backup isn't used while the main is only silent between two fixes at most a gap apart.
- A gap is more than `gap_seconds` between two positions, a moment in which no receiver has a fix,
  or a jump.
- A jump is a leg longer than 100 m plus what 100 knots would cover.
- Distance includes drift and the receiver's scatter while the boat lies still.

### The timeline
- A crossing has the time of the first position on the far side. If that follows a gap, the entry
  says that it happened at some time in the gap.
- A change to the backup cites the main's first loss of fix since the last position, passing over
  any that's more than six hours before it. If there's none, it reads "nothing usable from the
  main", and cites the main's last position.
- A crossing or a change of speed that's undone in under 10 seconds is left out.
- Where the speed keeps crossing the limit, as in a swell, a change also counts if most positions
  within 30 seconds each way agree with it.
- A stop's speed is the receiver's, or else comes from the positions over 3 seconds each way, or
  over one leg if no other position is that near. With no speed given, it doesn't end until a leg is
  as fast as `stop_knots`.
- A stop never spans a gap, or a leg that's longer than 100 m plus what `stop_knots` would cover.
- Time at home is never part of a stop. One that ends by creeping home has no "Under way again".
- A trip is timed and measured from its first position away from home. If the launch fell in a gap,
  that's counted among the trip's gaps, unless it's over six hours.
- A gap of over six hours ends a trip at the last position before it. If the boat is away from home
  after it, another begins at the first position there. Both are "as far as it was recorded". The
  gap keeps its entry, and so does a launch, a return or a crossing in it.
- Where areas overlap, each has its own entries. A position is named by a home area first, and then
  by the first in the station's file.

### The summary
- A block's entries are in order of time, and then: the launch, areas in the station's order, a
  halt, the return, the trip.
- A trip has the launch at its first position, even one that fell in a gap of over six hours. If
  there's none, the launch "is not on record", even if that position is a stray one at home. A return
  that fell in such a gap is after the trip's last position, so it's in no block.
- Being in an area goes by the whole log's crossings, with their 10-second rule. A visit is a run of
  the trip's positions inside, and a gap doesn't split it. The time is that of the legs with both
  ends inside, without gaps.
- A stop joins the one before it in the same trip if it begins at most 5 minutes after that one's
  last position, and every position from there to its own first is at most 200 m from that last one.
  Like a leg, that's measured to the millimetre.
- A halt is "Already halted" if its first stop is "Already stopped", and lasts "until at least" if a
  gap or the record's end follows it. It counts only the gaps between its own positions.
- A step from one of a trip's positions to the next is not on record if it's a gap, or else halted
  if both its ends are in one halt, or else under way. A gap that the launch fell in is no step.
- "On the backup" is the time of the steps that aren't gaps and end at a backup position.
- Each distance is rounded on its own. A total with no steps is left out, and so is the heading if
  none is left.
- An area, a halt or a total cites the shortest span of lines that has all its fixes, including both
  ends of each step.
- `--trip` takes `last`, or a number from 1 in digits alone. If the log has no valid fix or can't be
  dated, its trips can't be counted, so that still exits with 1.
- With `--trip`, the table's first row keeps its `gap_before`.

### Thinning
- `--every` takes 1 to 3600 in digits alone, which may begin with zeros. Anything else, or no value,
  is refused with that range, before any file is read.
- Slots start again at 00:00:00 each UTC day. The table keeps each slot's first position, the last
  position of all, and those on both sides of each gap. With `--trip`, that's among the trip's rows.
- A kept row's `leg_m` is the sum of the legs since the kept row before, rounded once. The first row
  has none, and nor has a row after a gap.
- Rows with no position always go, so a loss of fix shows only in the next position's `gap_before`,
  and one before the first position or after the last doesn't show.

# lifeboat-log

Turns a lifeboat's NMEA 0183 log into a track table and a draft timeline: when the boat launched,
stopped and returned, which lines of the log show it, and where the evidence runs out.

    stet build
    tmp/main example/callout.nmea --station example/station.json --track tmp/track.csv

The table is saved in the `--track` file, and the timeline is printed. All times are UTC. This is
part of [the sample's](example/timeline.txt), which is for a made-up callout:

    2027-01-07
      23:52:30  Launched from the Boathouse. [lines 33, 37]
      23:55:40  Using the backup receiver: the main has no fix. [lines 113, 114]
      23:57:40  Stopped for 3 min 50 s, in Gull Rock Bay at 50°04.844'N 005°28.906'W. [lines 161-253]

    2027-01-08
      00:02:40  GAP of 1 min, until 00:03:40: no usable position was recorded. [lines 281-285]
      00:07:20  Returned to the Boathouse. [lines 369, 373]
      00:07:20  Trip: 14 min 50 s, 2.36 nm, plus an unknown distance in 1 gap. [lines 37-373]

It reads positions from RMC, GGA and GLL, dates from RMC and ZDA, headings from HDT, HDG and HDM, and
depths from DPT and DBT. Other sentences are passed over, and damaged lines are listed at the end.
If the log has no dates, give the UTC date of its first fix, as in `--date 2027-01-07`.

The exit code is 0 if the record was written, even with gaps or damaged lines, 1 if the log has no
valid fix or can't be dated, 2 for a wrong option or input file, and 3 if the output was lost.

## The station's file
Start from [example/station.json](example/station.json).

| Key | Meaning |
|-|-|
| `name` | The station's name, for the heading. |
| `main`, `backup` | The talker IDs (`GP`) or tag-block sources (`gps2` for `\s:gps2*hh\`) of each receiver. `backup` may be left out. |
| `areas` | Each has a `name`, and a `circle` or a `polygon`. Points are `[latitude, longitude]` in decimal degrees, with south and west negative. Leaving the areas marked `"home": true` is a launch, so draw them closely, but wider than a moored boat's position wanders. |
| `gap_seconds` | Positions further apart than this have a gap between them. It's 10 by default, and 3600 at most. Raise it for a recorder that logs less often. |
| `stop_knots`, `stop_seconds` | A stop is a time below this speed that lasts at least this long. They're 1.5 and 60 by default. |

## The track table
It has a row for each second in which something was recorded. A cell is empty if nothing was.

| Columns | Meaning |
|-|-|
| `time_utc`, `date_from` | The time, and where its date came from: a line of the log, `given` by `--date`, or `assumed` across a break. |
| `status` | `fix`, `no_fix`, or `between_fixes` if the receiver in use just said nothing in that second. |
| `receiver`, `latitude`, `longitude`, `area`, `speed_knots`, `course_deg` | The fix that was chosen. |
| `heading_deg`, `heading_ref`, `depth_m` | The heading, true or magnetic, and the depth below the transducer. |
| `leg_m`, `total_nm` | The distance from the last position, and all the distance on record so far. |
| `gap_before` | Why there's no leg: `lost_fix`, `silence` or `jump`. |
| `fix_line`, `heading_line`, `depth_line` | The lines of the log that the row came from. |

[NOTES.md](NOTES.md) has the finer rules.

## What's proved, and what's tested
Proved, for every input:
- A line only yields a position if its checksum is right and its status says that the fix is valid.
  No other part of the program can make a fix. That good lines are accepted, and their numbers read
  correctly, is only tested.
- Once the sentences are grouped into moments, a moment's position is one of its own fixes. It's the
  main receiver's if that has one, and the backup's if the main says that it has none and the backup
  has one. The grouping, and what happens while the main is silent, are only tested.
- If two positions are more than `gap_seconds` apart, or have a `no_fix` row between them, the track
  marks a gap and its total doesn't grow. Measuring a leg, finding jumps, and carrying the gaps and
  totals into the timeline and the CSV are only tested.
- Every timeline entry cites the line of the fix that gives it its time and place. That it's the
  right fix for the event, and that the other cited lines are right, is only tested.
- The table is only saved after a check that its file is neither the log nor the station's file.

Only tested: dates and midnight, areas, launches, stops, returns and the wording. Generated logs are
compared with a plain model of the track, and a script runs a log of a million lines, which takes
about half a second and 220 MB. All the test logs are made up: it hasn't met a real recorder yet.

# Notes

## Open questions about the spec
- **How are the two receivers told apart?** The spec doesn't say. The station's file names each by
  its talker ID (`GP`, `GN`), or by the source in an NMEA tag block (`\s:gps2*hh\`). Two receivers
  with the same talker ID and no tags can't be told apart, and are read as one.
- **What counts as a gap?** More than 10 seconds between two positions (a station can change this),
  a moment in which no receiver has a fix, or a jump that no boat could make.
- **What counts as launching, stopping and returning?** Leaving the station's home areas, a minute
  or more below 1.5 knots (a station can change both), and entering a home area again.
- **Which clock do the volunteers write in?** Everything is in UTC, and says so.

## Rules that must always hold
1. A sentence with a bad checksum or an invalid fix never gives the boat a position.
2. No distance is claimed across a gap in the record, and every gap is marked.
3. Every timeline entry cites the source lines that support it.
4. The main receiver's position is used whenever it has one. When it loses its fix, the backup's is.
5. A trip that runs past midnight carries on into the next day, and a date that's a guess says so.
6. The recorder's log and the station's file are never overwritten.

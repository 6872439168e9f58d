// Terms that only the proofs in moments.stet use.
part of moments

// Every fix among the first `count` readings is credited to its receiver, in its own second.
spec fn have_all(
  moments: Map<Moment, Snapshot>,
  readings: [Reading],
  timings: [Timing?],
  count: Int,
) -> Bool {
  every index, reading in readings {
    if index < count
        and index < timings.size
        and timings[index] is some(timing)
        and reading.content is :fix(_, _, _)
        and reading.receiver is some(receiver) {
      moments.get(timing.at) is some(snapshot) and snapshot.credits(readings, receiver)
    }
  }
}

// Each second that the main dated, among the first `count` readings, has its date from a line.
spec fn cite_dates(
  moments: Map<Moment, Snapshot>,
  readings: [Reading],
  timings: [Timing?],
  count: Int,
) -> Bool {
  every index, reading in readings {
    if index < count
        and index < timings.size
        and timings[index] is some(timing)
        and is_dated_by_main(reading) {
      moments.get(timing.at) is some(snapshot) and snapshot.date_source is :line(_)
    }
  }
}

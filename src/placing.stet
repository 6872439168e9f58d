// Decides which second each loss of fix, heading and depth goes in, once the fixes are timed.
//
// A loss whose time is believed goes in the second that it names (`count_from_anchors`). Any other
// loss borrows a time from a line near it (`borrow_for_loss`), and then keeps clear of its own
// receiver's fix (`after_own_fix`). A heading or a depth always borrows (`borrow_for_instrument`).
import ./lost_fixes { Anchored }
import ./neighbours { Neighbours }
import ./recording { Reading }
import ./station { GapSeconds, Receiver }
import ./time_of_day { day, is_within_gap, seconds_between }
import ./timing { Timing, are_timed, moment_at }

// Adds the believed losses to `timings`. Returns the time that each reading would borrow, which
// only matters where `timings` still has none.
pub fn place(readings: [Reading], edit timings: List<Timing?>, gap: GapSeconds) -> List<Timing?> {
  proved require are_timed(readings, timings)
  claim are_timed(readings, timings) and (fails or result.size == readings.size)

  believed = lost_fixes.believed(readings, gap)
  count_from_anchors(believed.losses, readings, gap, edit timings)
  borrowed = borrow(readings, timings, gap)

  // The repeats are timed last, so that no line borrows its time from one.
  count_from_anchors(believed.repeats, readings, gap, edit timings)
  borrowed
}

// Gives each loss its own time of day, on the day that's nearest to its anchor.
fn count_from_anchors(
  losses: [Anchored],
  readings: [Reading],
  gap: GapSeconds,
  edit timings: List<Timing?>,
) {
  proved require are_timed(readings, timings)
  claim are_timed(readings, timings)

  for Anchored { loss, anchor } in losses {
    :no_fix(some(second)) = readings[loss].content else panic("a believed loss has a time")
    near = timings[anchor] else panic("an anchor is timed before its loss")
    step = seconds_between(near.at.seconds().floor_mod(day), second)
    date_source = if is_within_gap(step, gap) { near.date_source } else { :assumed }
    timings[loss] = Timing { at: moment_at(near.at.seconds() + step), date_source }
  }
}

fn borrow(readings: [Reading], timings: [Timing?], gap: GapSeconds) -> List<Timing?> {
  claim if succeeds { result.size == readings.size }

  near = Neighbours(readings, timings, gap)
  List.filled_by(readings.size, index => {
    if timings[index] is not none { return none }
    match readings[index].content {
      :no_fix(_) => borrow_for_loss(index, near, timings)
      :heading(_) | :depth(_) => borrow_for_instrument(index, near, timings)
      :fix(_, _, _) | :date(_, _) | :unused => none
    }
  })
}

// It takes the latest time before it, or its own receiver's while the two clocks differ. But it
// came before its receiver's next fix, even if its line was written late.
fn borrow_for_loss(index: Size, near: Neighbours, timings: [Timing?]) -> Timing? {
  lost = try timings[try (near.on_own_clock[index] else near.latest[index])]
  if near.next_fix[index] is some(next) and timings[next] is some(fix) and fix.at <= lost.at {
    return Timing { ..fix, at: moment_at(fix.at.seconds() - 1) }
  }

  lost
}

// A loss that borrows a second in which its receiver has a fix came after that fix, so it goes in
// the next. `has_fix` is asked last, since a believed loss may have cancelled the fix.
pub fn after_own_fix(
  borrowed: Timing,
  reading: Reading,
  has_fix: fn(Receiver, Moment) -> Bool,
) -> Timing {
  receiver = reading.receiver else return borrowed
  if not has_fix(receiver, borrowed.at) { return borrowed }
  Timing { ..borrowed, at: moment_at(borrowed.at.seconds() + 1) }
}

// It takes the latest time before it. If a backup whose clock is out leaves it with none, the
// main's time may still do.
fn borrow_for_instrument(index: Size, near: Neighbours, timings: [Timing?]) -> Timing? {
  timings[try (near.latest[index] else near.by_main[index])]
}

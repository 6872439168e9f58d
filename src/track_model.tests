// A slow, plain version of the track, written from README.md and NOTES.md. It works from what
// really happened in a drawn log, and calls none of the program's code.
import ./drawn_log { Truth, moment_of }
import ./station { Receiver }

// The second that a line belongs in, and the line that dates it, if the date isn't assumed.
data Placed { second: Int, dated_by: Int? }

// `gap` is why there's no leg, and is empty if there's a leg or this is the first position.
pub data Position {
  second: Int,
  dated_by: Int?,
  line: Int,
  receiver: Receiver,
  metres: Int,
  knots: Int?,
  leg: Int? = none,
  gap: Text = "",
  total: Int = 0,
}

// All that was recorded in one second. `said` has the fix or the loss of each receiver.
pub data Second {
  second: Int,
  dated_by: Int?,
  said: [Truth?; 2] = [none; 2],
  heading: Truth? = none,
  depth: Truth? = none,
  position: Position? = none,
  is_lost: Bool = false,
}

fn is_fix(truth: Truth?) -> Bool { truth?.meaning is some(:fix(_, _, _)) }
pub fn is_loss(truth: Truth?) -> Bool { truth?.meaning is some(:lost(_, _)) }

// A loss that gives the same second as the last time that its own receiver gave.
fn is_repeat(truths: [Truth], index: Size) -> Bool {
  :lost(receiver, true) = truths[index].meaning else return false
  last = truths[..index].last_where(other => {
    other.meaning is :fix(from, _, _) | :lost(from, true) and from == receiver
  })

  last?.second == truths[index].second
}

// The lines whose times are believed: the fixes, and the losses that run on from one or lead up to
// one by steps of at most a gap. They come in runs with no longer step, each of which has a fix.
fn unbroken_runs(truths: [Truth], gap: Int) -> List<List<Truth>> {
  timed = truths.filter(truth => truth.meaning is :fix(_, _, _) | :lost(_, true))
  split_at_breaks(timed, gap).filter(run => run.any(truth => is_fix(truth)))
}

fn split_at_breaks(truths: [Truth], gap: Int) -> List<List<Truth>> {
  var runs = List<List<Truth>>(), last: Int? = none
  for truth in truths {
    if last is not some(before) or truth.second - before > gap { runs.push([]) }
    runs[runs.size - 1].push(truth)
    last = truth.second
  }

  runs
}

fn first_date(fixes: [Truth]) -> Int? {
  fixes.first_where(fix => fix.meaning is :fix(:main, _, some(_)))?.line
    else fixes.first_where(fix => fix.meaning is :fix(:backup, _, some(_)))?.line
}

// A date covers the unbroken stretch of fixes that it's in, and the main's comes first. A stretch
// with none takes the last date in its run, or else the next. A loss goes with the fix before it in
// its run, or else with the first.
fn place(truths: [Truth], gap: Int) -> Map<Int, Placed> {
  var placed = Map<Int, Placed>()
  for run in unbroken_runs(truths, gap) {
    stretches = split_at_breaks(run.filter(truth => is_fix(truth)), gap)
    for truth in run {
      begun = stretches.filter(fixes => fixes[0].line <= truth.line)
      dated_by = begun.filter_map(first_date).last() else stretches.filter_map(first_date).first()
      placed[truth.line] = Placed { second: truth.second, dated_by }
    }
  }

  placed
}

// Any other line takes the latest time before it, unless the next time is more than a gap away.
// `lenders` has the lines that it may go by.
fn borrow_time(truths: [Truth], index: Size, gap: Int, lenders: Set<Int>) -> Int? {
  before = (try truths[..index].last_where(other => lenders.has(other.line))).second
  next = truths[index..].first_where(other => lenders.has(other.line)) else return before
  if next.second - before <= gap { before } else { none }
}

// Returns the seconds in order, and the lines that are in none of them.
pub fn group(truths: [Truth], gap: Int) -> (List<Second>, List<Int>) {
  placed = place(truths, gap)
  var seconds = Map<Int, Second>(), untimed = List<Int>(), lenders = Set<Int>()
  for index, truth in truths {
    Placed { second, dated_by } = placed.get(truth.line) else continue
    if not is_repeat(truths, index) { lenders.add(truth.line) }
    :fix(receiver, _, _) | :lost(receiver, _) = truth.meaning else continue
    edit said = seconds.get_or_insert(second, Second { second, dated_by }).said[Int(receiver)]
    if said is none or (is_fix(said) and is_loss(truth)) { said = truth }
  }

  for index, truth in truths {
    if placed.has(truth.line) { continue }
    second = borrow_time(truths, index, gap, lenders) else {
      untimed.push(truth.line)
      continue
    }

    dated_by = seconds[second].dated_by
    follows_fix =
      truth.meaning is :lost(receiver, _) and is_fix(seconds[second].said[Int(receiver)])
    at = if follows_fix { second + 1 } else { second }
    seconds.get_or_insert(at, Second { second: at, dated_by }).fill_in(truth)
  }

  (seconds.values().sorted_by(now => now.second), untimed)
}

fn Second.fill_in(edit self, truth: Truth) {
  match truth.meaning {
    :fix(_, _, _) => panic("a fix has its own time")
    :lost(receiver, _) => @said[Int(receiver)] = @said[Int(receiver)] else truth
    :depth(_) => @depth = @depth else truth
    :heading(_, is_true) => if @heading is none
        or (is_true and @heading?.meaning is some(:heading(_, false))) {
      @heading = truth
    }
  }
}

// The receiver says nothing now, and has a fix on each side of now, at most a gap apart.
fn is_pausing(seconds: [Second], index: Size, who: Size, gap: Int) -> Bool {
  if seconds[index].said[who] is not none { return false }
  before = seconds[..index].last_where(other => other.said[who] is not none) else return false
  after = seconds[index..].first_where(other => other.said[who] is not none) else return false
  is_fix(before.said[who]) and is_fix(after.said[who]) and after.second - before.second <= gap
}

// Gives each second its position, if it has one.
pub fn plot(take seconds: List<Second>, gap: Int) -> List<Second> {
  var last: Position? = none, has_lost_fix = false
  for index in 0..seconds.size {
    if is_pausing(seconds, index, 0, gap) { continue }
    Second { second, dated_by, said, .. } = seconds[index]
    chosen = if is_fix(said[0]) { said[0] } else { said[1] }
    some(Truth { line, meaning: :fix(receiver, metres, knots), .. }) = chosen else {
      seconds[index].is_lost = not is_pausing(seconds, index, 1, gap)
      has_lost_fix = has_lost_fix or seconds[index].is_lost
      continue
    }

    var position = Position { second, dated_by, line, receiver, metres, knots }
    if last is some(before) { position.join(before, has_lost_fix, gap) }
    seconds[index].position = position
    (last, has_lost_fix) = (position, false)
  }

  seconds
}

fn Position.join(edit self, before: Position, has_lost_fix: Bool, gap: Int) {
  (elapsed, moved) = (@second - before.second, (@metres - before.metres).abs())
  if has_lost_fix {
    @gap = "lost_fix"
  } else if elapsed > gap {
    @gap = "silence"
  } else if (moved - 100) * 3600 > 100 * 1852 * elapsed {
    @gap = "jump"
  } else {
    @leg = moved
  }

  @total = before.total + (@leg else 0)
}

// The seconds that are left after thinning to slots of `length` seconds.
pub fn thin(seconds: [Second], length: Int) -> List<Second> {
  track = seconds.filter_map(now => now.position)
  var kept = Set.of([track[track.size - 1].second]), slots = Set<Int>()
  for index, position in track {
    if not slots.has(slot_start(position.second, length)) { kept.add(position.second) }
    slots.add(slot_start(position.second, length))
    if index > 0 and position.gap != "" { kept.extend([track[index - 1].second, position.second]) }
  }

  var rows = seconds.filter(now => kept.has(now.second))
  for index in 1..rows.size {
    (after, until) = (rows[index - 1].second, rows[index].second)
    legs = track.filter(other => after < other.second <= until).filter_map(other => other.leg)
    if edit rows[index].position is some(position) {
      position.leg = if legs.is_empty() { none } else { legs.sum() }
    }
  }

  rows
}

fn slot_start(second: Int, length: Int) -> Int {
  since_midnight = moment_of(second).seconds() % 86_400
  second - since_midnight % length
}

// The names of the test station's areas that this place is in, in the order of its file.
pub fn areas_at(metres: Int) -> List<Text> {
  [("Slip", 0, 100), ("Harbour", 0, 500), ("Reef", 901, 1100)]
    .filter(((_, from, to)) => from <= metres <= to)
    .map(((name, _, _)) => "{name}")
}

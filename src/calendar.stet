// Gives each fix a date. Most sentences only have a time of day, so the log is cut into stretches
// in which the time runs on without a break, and a date anywhere in a stretch dates all of it.
import time { Date }
import ./fields { SecondOfDay }
import ./recording { Reading }
import ./sentence { LineNumber }
import ./station { GapSeconds, Receiver }

const day = 86_400

// A time that's at most this far back is from a late line or a slow clock, and not from tomorrow.
// It's small because two trips that were put on one day would be merged, and nobody would notice.
const max_step_back = 60

// `given` is from the command line, and `assumed` is a guess from the other side of a break.
pub type DateSource = line(LineNumber) | given | assumed

pub data Timing { at: Moment, date_source: DateSource }

// `timings` has a place for each reading. `disputed_date` is a line on which the backup's date
// isn't the main receiver's.
pub data Dated { timings: List<Timing?>, disputed_date: LineNumber? }

pub type DateError = no_fix | no_date | not_as_given(LineNumber) | out_of_range

// The shorter way round the clock: 2 from 23:59:59 to 00:00:01, and -2 back again.
pub fn seconds_between(from: SecondOfDay, to: SecondOfDay) -> Int {
  claim (from + result).floor_mod(86_400) == to
  claim -43_200 <= result < 43_200

  (to - from + day / 2).floor_mod(day) - day / 2
}

// A reading whose time can be trusted. `reading` is its index.
data Tick { reading: Size, line: LineNumber, receiver: Receiver, second: SecondOfDay, date: Date? }

// The start of a stretch, in seconds since 1970, and how that's known.
data Start { seconds: Int, source: DateSource }

// A range of ticks. `stated` is what each receiver's dates say that its start was.
data Stretch { from: Size, to: Size, stated: [Start?; 2] = [none; 2] }

// `first_date` is the date of the first fix, for a log that doesn't say.
pub fn date_fixes(readings: [Reading], gap: GapSeconds, first_date: Date?) -> Dated {
  ticks = trusted_ticks(readings)
  stretches = cut(ticks, gap).filter(stretch => {
    ticks[stretch.from..stretch.to].any(tick => readings[tick.reading].content is :fix(_, _, _))
  })

  if stretches.is_empty() { fail DateError.no_fix }

  // A receiver that's wrong once, as after a GPS week rollover, will be wrong when it's alone too.
  disputed_date = stretches.filter_map(dispute).first()
  var known = stretches.map(stretch => {
    [main, backup] = stretch.stated
    if disputed_date is none { main else backup } else { main }
  })

  if first_date is some(date) {
    known[0] = as_given(known[0], ticks[stretches[0].from], date)
  }

  var timings = List<Timing?>.filled(readings.size, none)
  for index, start in assume_the_rest(ticks, stretches, known) {
    stretch = stretches[index]
    var seconds = start.seconds
    for tick in ticks[stretch.from..stretch.to] {
      seconds += seconds_between(seconds.floor_mod(day), tick.second)
      timings[tick.reading] = Timing { at: moment_at(seconds), date_source: start.source }
    }
  }

  Dated { timings, disputed_date }
}

// A receiver with no fix may not know the time either, so its ZDA sentences don't count.
fn trusted_ticks(readings: [Reading]) -> List<Tick> {
  var ticks = List<Tick>(), is_lost = [false; 2]
  for index, reading in readings {
    receiver = reading.receiver else continue
    line = reading.line
    match reading.content {
      :fix(second, date, _) => {
        is_lost[Int(receiver)] = false
        ticks.push(Tick { reading: index, line, receiver, second, date })
      }
      :date(second, date) => if not is_lost[Int(receiver)] {
        ticks.push(Tick { reading: index, line, receiver, second, date })
      }
      :no_fix(_) => is_lost[Int(receiver)] = true
      :heading(_) | :depth(_) | :unused => {}
    }
  }

  ticks
}

// Starts a stretch where the time of day jumps, or where a receiver's date does.
fn cut(ticks: [Tick], gap: GapSeconds) -> List<Stretch> {
  var stretches = List<Stretch>(), current = Stretch { from: 0, to: 0 }, elapsed = 0
  for index, tick in ticks {
    step = if index == 0 { 0 } else { seconds_between(ticks[index - 1].second, tick.second) }
    elapsed += step
    if step.abs() > gap or current.is_contradicted_by(tick, elapsed) {
      // The recorder may have come back at the same time on another day. The undated sentences
      // of this second belong with their date.
      while ticks[current.to - 1].date is none and ticks[current.to - 1].second == tick.second {
        current.to -= 1
      }

      stretches.push(current)
      current = Stretch { from: current.to, to: index }
      elapsed = 0
    }

    current.to = index + 1
    edit stated = current.stated[Int(tick.receiver)]
    if stated is none { stated = tick.implied_start(elapsed) }
  }

  stretches + [current]
}

fn Stretch.seconds(self, ticks: [Tick]) -> Int {
  var elapsed = 0
  for index in @from + 1..@to {
    elapsed += seconds_between(ticks[index - 1].second, ticks[index].second)
  }

  elapsed
}

fn Tick.implied_start(self, elapsed: Int) -> Start? {
  Start { seconds: (try @date).day_number() * day + @second - elapsed, source: :line(@line) }
}

fn Stretch.is_contradicted_by(self, tick: Tick, elapsed: Int) -> Bool {
  @stated[Int(tick.receiver)] is some(stated)
    and tick.implied_start(elapsed) is some(implied)
    and implied.seconds != stated.seconds
}

fn dispute(stretch: Stretch) -> LineNumber? {
  [some(main), some(backup)] = stretch.stated else return none
  if main.seconds != backup.seconds and backup.source is :line(line) { line } else { none }
}

fn as_given(stated: Start?, first: Tick, date: Date) -> Start {
  seconds = date.day_number() * day + first.second
  start = stated else return Start { seconds, source: :given }
  if start.seconds != seconds and start.source is :line(line) { fail DateError.not_as_given(line) }
  start
}

// Puts each undated stretch as close to its neighbour as its time of day allows.
fn assume_the_rest(ticks: [Tick], stretches: [Stretch], take starts: List<Start?>) -> List<Start> {
  first_known = starts.find_where(start => start is not none) else fail DateError.no_date
  break_after = List.filled_by(stretches.size - 1, index => {
    length_of_break(ticks[stretches[index].to - 1].second, ticks[stretches[index + 1].from].second)
  })

  for index in reverse 0..first_known {
    later = starts[index + 1] else panic("the later stretches are dated first")
    seconds = later.seconds - break_after[index] - stretches[index].seconds(ticks)
    starts[index] = Start { seconds, source: :assumed }
  }

  for index in first_known + 1..starts.size {
    if starts[index] is not none { continue }
    earlier = starts[index - 1] else panic("the earlier stretches are dated first")
    seconds = earlier.seconds + stretches[index - 1].seconds(ticks) + break_after[index - 1]
    starts[index] = Start { seconds, source: :assumed }
  }

  starts.filter_map(start => start)
}

fn length_of_break(from: SecondOfDay, to: SecondOfDay) -> Int {
  claim (from + result).floor_mod(86_400) == to
  claim -60 <= result < 86_400 - 60

  (to - from + max_step_back).floor_mod(day) - max_step_back
}

pub fn moment_at(seconds: Int) -> Moment {
  if not (time.min_millis / 1000 <= seconds <= time.max_millis / 1000) {
    fail DateError.out_of_range
  }

  Moment.from_seconds(seconds)
}

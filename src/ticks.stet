// Picks out the readings whose times and dates can be trusted.
import time { Date }
import ./fields { SecondOfDay }
import ./recording { Reading }
import ./sentence { Content, LineNumber }
import ./station { GapSeconds, Receiver }
import ./time_of_day { are_near, day, seconds_between }

// A reading whose time can be trusted, with its index. `midnights` is how many have passed since
// the first tick, taking each step the shorter way round the clock. So across a break it can be out
// by any number of days.
pub data Tick {
  reading: Size,
  line: LineNumber,
  receiver: Receiver,
  is_fix: Bool,
  second: SecondOfDay,
  date: Date?,
  midnights: Int = 0,
}

// Its time of day, counted on past each of those midnights.
pub fn Tick.seconds(self) -> Int { @midnights * day + @second }

// The fixes, and the ZDA sentences that a fix vouches for.
pub fn trusted_ticks(readings: [Reading], gap: GapSeconds) -> List<Tick> {
  claim every tick in result {
    tick.reading < readings.size
      and readings[tick.reading].content is not :no_fix(_)
      and if readings[tick.reading].content is :fix(second, date, _) {
        tick.is_fix
          and tick.second == second
          and tick.date == date
          and readings[tick.reading].receiver == tick.receiver
      }
  }

  claim every index, reading in readings {
    if reading.content is :fix(_, _, _) and reading.receiver is not none {
      any tick in result { tick.reading == index }
    }
  }

  is_vouched_for = vouched_dates(readings, gap)
  var ticks = List<Tick>()
  for index, reading in readings {
    (receiver, line) = (reading.receiver else continue, reading.line)
    match reading.content {
      :fix(second, date, _) =>
        add(edit ticks, Tick { reading: index, line, receiver, is_fix: true, second, date })
      :date(second, date) => if is_vouched_for[index] {
        add(edit ticks, Tick { reading: index, line, receiver, is_fix: false, second, date })
      }
      :no_fix(_) | :heading(_) | :depth(_) | :unused => {}
    }
  }

  ticks
}

// The main's ticks, with their midnights counted as if there were no backup.
pub fn main_ticks(all: [Tick]) -> List<Tick> {
  var ticks = List<Tick>()
  for tick in all {
    if tick.receiver is :main { add(edit ticks, tick) }
  }

  ticks
}

fn add(edit ticks: List<Tick>, tick: Tick) {
  var midnights = 0
  if ticks.last() is some(last) {
    midnights = (last.seconds() + seconds_between(last.second, tick.second)).floor_div(day)
  }

  ticks.push(Tick { ..tick, midnights })
}

// A receiver with no fix may not know the date either, and may send its ZDA before it says so. A
// ZDA is marked if it follows its receiver's fix for the same second, or else if it leads up to one
// within a gap and doesn't follow a loss of fix.
fn vouched_dates(readings: [Reading], gap: GapSeconds) -> List<Bool> {
  claim result.size == readings.size

  // `waiting` has each receiver's ZDAs that its next fix could still vouch for.
  var marks = List.filled(readings.size, false), last: [Content; 2] = [:unused; 2]
  var waiting = [List<(Size, SecondOfDay)>(), List<(Size, SecondOfDay)>()]
  for index, reading in readings {
    who = Int(reading.receiver else continue)
    match (last[who], reading.content) {
      (:fix(then, _, _), :date(second, _)) if then == second => marks[index] = true
      (:no_fix(_), :date(_, _)) => {}
      (_, :date(second, _)) => waiting[who].push((index, second))
      (_, next) => {
        for (zda, second) in waiting[who] {
          marks[zda] = next is :fix(then, _, _) and are_near(second, then, gap)
        }

        waiting[who].clear()
        last[who] = next
      }
    }
  }

  marks
}

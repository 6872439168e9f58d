// Picks out the readings whose times and dates can be trusted.
import time { Date }
import ./fields { SecondOfDay }
import ./recording { Reading }
import ./sentence { Content, LineNumber }
import ./station { GapSeconds, Receiver }
import ./time_of_day { are_near }

// A reading whose time can be trusted. `reading` is its index.
pub data Tick {
  reading: Size,
  line: LineNumber,
  receiver: Receiver,
  second: SecondOfDay,
  date: Date?,
}

// The fixes, and the ZDA sentences that a fix vouches for.
pub fn trusted_ticks(readings: [Reading], gap: GapSeconds) -> List<Tick> {
  claim every tick in result {
    tick.reading < readings.size
      and readings[tick.reading].content is not :no_fix(_)
      and if readings[tick.reading].content is :fix(second, date, _) {
        tick.second == second
          and tick.date == date
          and readings[tick.reading].receiver == tick.receiver
      }
  }

  claim every index, reading in readings {
    if reading.content is :fix(_, _, _) and reading.receiver is not none {
      any tick in result { tick.reading == index }
    }
  }

  is_vouched_for = vouched_dates(readings, gap)
  var ticks = List<Tick>()
  for index, reading in readings {
    receiver = reading.receiver else continue
    line = reading.line
    match reading.content {
      :fix(second, date, _) => ticks.push(Tick { reading: index, line, receiver, second, date })
      :date(second, date) => if is_vouched_for[index] {
        ticks.push(Tick { reading: index, line, receiver, second, date })
      }
      :no_fix(_) | :heading(_) | :depth(_) | :unused => {}
    }
  }

  ticks
}

// A receiver with no fix may not know the date either, and may send its ZDA before it says so. A
// ZDA is marked if it follows its receiver's fix for the same second, or else if it leads up to one
// within a gap and doesn't follow a loss of fix.
fn vouched_dates(readings: [Reading], gap: GapSeconds) -> List<Bool> {
  claim result.size == readings.size

  var marks = List.filled(readings.size, false), next: [Content; 2] = [:unused; 2]
  for index, reading in reverse readings {
    who = Int(reading.receiver else continue)
    if reading.content is :date(second, _) {
      marks[index] = next[who] is :fix(then, _, _) and are_near(second, then, gap)
    } else {
      next[who] = reading.content
    }
  }

  var last: [Content; 2] = [:unused; 2]
  for index, reading in readings {
    who = Int(reading.receiver else continue)
    match (last[who], reading.content) {
      (:fix(then, _, _), :date(second, _)) => if then == second { marks[index] = true }
      (:no_fix(_), :date(_, _)) => marks[index] = false
      (_, :date(_, _)) => {}
      else => last[who] = reading.content
    }
  }

  marks
}

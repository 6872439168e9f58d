// Draws callouts in which the backup's clock is out by seconds, so that it passes its check. What
// the main reported should come through just as it happened.
import time
import ./drawn_log { moment_of }
import ./helpers { gga, no_fix, recording_of, rmc }
import ./station { Receiver }
import ./voyage { Voyage }

type Said = dated_fix | bare_fix | lost

table Period | seconds: Int {
  one        | 1
  five       | 5
  ten        | 10
}

table DateError | days: Int {
  right         | 0
  rollover      | -1024 * 7
  yesterday     | -1
  tomorrow      | 1
}

type Ahead = Int where -60 <= it <= 60
type Cycles = Int where 1 <= it <= 25

// The backup is silent if it has no `Said`.
data Spell { cycles: Cycles, main: Said, backup: Said? }

type Spells = List<Spell> where it.size <= 6

// The backup reports every second, and the main once a period.
data Callout {
  ahead: Ahead,
  date: DateError,
  backup_goes_first: Bool,
  period: Period,
  spells: Spells,
}

// A line of the log, and the second in which its receiver really said it.
data Line { text: Text, receiver: Receiver, said: Said, second: Int }

fn Callout.line(self, receiver: Receiver, said: Said, second: Int) -> Line {
  (talker, error) = if receiver is :main { ("GP", 0) } else { ("GN", @ahead + @date.days * 86_400) }
  stamp = time.format(moment_of(second + error))
  (clock, date) = (stamp[11..19].replace(":", ""), "{stamp[8..10]}{stamp[5..7]}{stamp[2..4]}")
  text = match said {
    :dated_fix => rmc(talker, clock, date, second * 5)
    :bare_fix => gga(talker, clock, second * 5)
    :lost => no_fix(talker, clock)
  }

  Line { text, receiver, said, second }
}

// It starts a minute before midnight. Both receivers have dated fixes at each end.
fn Callout.log(self) -> List<Line> {
  end = Spell { cycles: 2, main: :dated_fix, backup: :dated_fix }
  var log = List<Line>(), second = 0
  for spell in [end][..] + @spells + [end] {
    for tick in 0..spell.cycles * @period.seconds {
      var lines = List<Line>()
      if tick % @period.seconds == 0 { lines.push(@line(:main, spell.main, second)) }
      if spell.backup is some(said) { lines.push(@line(:backup, said, second)) }
      log += if @backup_goes_first { lines.reversed() } else { lines }
      second += 1
    }
  }

  log
}

fn voyage_of(log: [Line]) -> Voyage { voyage.assemble(recording_of(log.map(line => line.text))) }

test "each of the main's fixes and losses is in its own second, whatever the backup's clock says" (
  callout: Callout,
) {
  log = callout.log()
  found = voyage_of(log).snapshots.filter_map(snapshot => match snapshot.main {
    :fix(fix) => (snapshot.at, fix.line)
    :no_fix(line) => (snapshot.at, line)
    :silent => none
  })

  var expected = List<(Moment, Int)>()
  for index, line in log {
    if line.receiver is :main { expected.push((moment_of(line.second), index + 1)) }
  }

  expect found == expected
}

test "the backup's dates are listed just when they're wrong, and never move a row to another day" (
  callout: Callout,
) {
  log = callout.log()
  found = voyage_of(log)
  (start, end) = (moment_of(0), moment_of(log[log.size - 1].second))
  expect found.snapshots.all(snapshot => start - 60s <= snapshot.at <= end + 61s)
  expect (found.disputed_date is none) == (callout.date is :right)
}

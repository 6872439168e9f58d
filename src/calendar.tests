import ./drawn_log { Plan }
import ./helpers {
  gga, hhmmss, line_from, nmea, no_fix, noon_plus, recording_for, recording_of, rmc,
}
import ./station { Receiver, Station }
import ./fields { SecondOfDay }

fn dated(lines: [Text], first_date: Date? = none) -> Dated {
  date_fixes(recording_of(lines).readings, 10, first_date)
}

// Each reading's day of the month, time and source, such as "07 23:59:59 line 2".
fn times(lines: [Text], first_date: Date? = none) -> List<Text> {
  dated(lines, first_date).timings.map(timing => {
    Timing { at, date_source } = timing else return "-"
    source = match date_source {
      :line(line) => "line {line}"
      :given => "given"
      :assumed => "assumed"
    }

    "{time.format(at)[8..10]} {time.format(at)[11..19]} {source}"
  })
}

test "a date is carried forward and back across midnight" {
  expect times([rmc("GP", "235959"), gga("GP", "000001")])
    == ["07 23:59:59 line 1", "08 00:00:01 line 1"]
  expect times([gga("GP", "235959"), rmc("GP", "000001", "010127")])
    == ["31 23:59:59 line 2", "01 00:00:01 line 2"]
  expect times([nmea("GPZDA,235959,28,02,2028,,"), gga("GP", "000000")])
    == ["28 23:59:59 line 1", "29 00:00:00 line 1"]
}

test "a backup that lags over midnight doesn't add a day" {
  expect times([rmc("GP", "000000"), gga("GN", "235959"), gga("GP", "000001")])
    == ["07 00:00:00 line 1", "06 23:59:59 line 1", "07 00:00:01 line 1"]
}

test "after a break, the next date counts for the sentences before it" {
  time = each("120000", "120001", "120005", "110000", "230000")
  found = times([rmc("GP", "120000"), gga("GP", time), rmc("GP", time, "140127")])
  expect found[0] == "07 12:00:00 line 1"
  expect found[1] == found[2] and found[2].starts_with("14") and found[2].ends_with("line 3")
}

test "a stretch with no date says that its date is assumed" {
  expect times([gga("GP", "230000"), rmc("GP", "050000"), gga("GP", "045900"), gga("GP", "020000")])
    == ["06 23:00:00 assumed", "07 05:00:00 line 2", "07 04:59:00 assumed", "08 02:00:00 assumed"]
}

test "a callout's first patch of fixes isn't put on the day after the last callout" {
  expect times([rmc("GP", "120000"), gga("GN", "090000"), rmc("GP", "090020", "140127")])
    == ["07 12:00:00 line 1", "14 09:00:00 assumed", "14 09:00:20 line 3"]
}

test "a late line between two dated ones isn't put on the next day" {
  expect times([rmc("GP", "120200"), gga("GN", "120000"), rmc("GP", "120201")])
    == ["07 12:02:00 line 1", "07 12:00:00 assumed", "07 12:02:01 line 3"]
}

test "a receiver with no fix doesn't set the date" {
  lines = [no_fix("GP", "120000"), nmea("GPZDA,120000,06,01,1980,,"), rmc("GN", "120000")]
  expect times(lines) == ["-", "-", "07 12:00:00 line 3"]
}

test "a ZDA doesn't set the date if its receiver goes on to say that it has no fix" {
  cold_start = [nmea("GPZDA,120001,06,01,1980,,"), no_fix("GP", "120001"), rmc("GN", "120001")]
  expect times(cold_start) == ["-", "-", "07 12:00:01 line 3"]
  expect times([rmc("GP", "120000")][..] + cold_start)
    == ["07 12:00:00 line 1", "-", "-", "07 12:00:01 line 1"]
}

test "a backup whose date has rolled over is never believed" {
  lines = [rmc("GN", "120000", "240507"), rmc("GP", "120000"), rmc("GN", "130000", "240507")]
  expect times(lines) == ["07 12:00:00 line 2", "07 12:00:00 line 2", "07 13:00:00 assumed"]
  expect dated(lines).disputed_date == 1
}

test "a given date fills in for a missing one, and can't overrule the log" {
  undated = [gga("GP", "235959"), gga("GP", "000000")]
  expect dated(undated) fails :no_date
  expect times(undated, Date.of(2027, 1, 7)) == ["07 23:59:59 given", "08 00:00:00 given"]
  expect dated(undated, Date.of(9999, 12, 31)) fails :out_of_range
  expect times([rmc("GP", "120000")], Date.of(2027, 1, 7)) == ["07 12:00:00 line 1"]
  expect dated([rmc("GP", "120000")], Date.of(2027, 1, 8)) fails :not_as_given(1)
}

test "a log with no fix can't be dated" {
  expect dated([]) fails :no_fix
  expect dated([nmea("GPZDA,120000,07,01,2027,,"), no_fix("GP", "120000")]) fails :no_fix
}

fn fix_at(at: Moment, has_date: Bool, receiver: Receiver = :main) -> Text {
  line_from(receiver, if has_date { :dated_fix } else { :bare_fix }, at)
}

type Pause = Int where 0 <= it < 86_400 - 60

test "one date anywhere is enough, if no pause is nearly a day long" (
  start: SecondOfDay,
  pauses: List<Pause>,
  pick: u8,
) {
  var truth = [Moment.from_seconds(20_800 * day + start)].map(at => at)
  for pause in pauses { truth.push(truth[truth.size - 1] + pause * 1s) }
  var lines = List<Text>()
  for index, at in truth {
    lines.push(fix_at(at, has_date: index == Int(pick) % truth.size))
  }

  expect dated(lines).timings.filter_map(timing => timing?.at) == truth
}

type ShortPause = Int where 0 <= it <= 3600

// By the time of day alone, any other break between callouts could be a pause or a late line.
type Hours = Int where 2 <= it <= 23

// One of its fixes has a date. `late` is how old an undated line is, if one is written just after
// that.
data Callout {
  days_after: u8,
  hours_after: Hours,
  pauses: List<ShortPause>,
  pick: u8,
  late: ShortPause?,
}

test "one date in each callout is enough, however many days there are between them" (
  start: SecondOfDay,
  callouts: List<Callout>,
) {
  var now = Moment.from_seconds(20_800 * day + start)
  var truth: List<Moment> = [now], lines: List<Text> = [fix_at(now, has_date: true)]
  for callout in callouts {
    now += Int(callout.days_after) % 30 * 24h + callout.hours_after * 1h
    for index, pause in [0][..] + callout.pauses {
      now += pause * 1s
      has_date = index == Int(callout.pick) % (callout.pauses.size + 1)
      var written: List<(Moment, Bool)> = [(now, has_date)]
      if has_date and callout.late is some(age) {
        written.extend([(now - age * 1s, false), (now, true)])
      }

      for (at, is_dated) in written {
        truth.push(at)
        lines.push(fix_at(at, is_dated))
      }
    }
  }

  expect dated(lines).timings.filter_map(timing => timing?.at) == truth
}

type Step = Int where -10 <= it <= 10

// A dated fix. It may be written again with no date, and then once more with it.
data Report { step: Step, from_backup: Bool, is_repeated_undated: Bool }

// The recorder comes back some days later, within a gap of the time of day when it stopped. The
// main gives a date at some point, with these reports before and after it.
data Restart { days_after: u8, before: List<Report>, step: Step, after: List<Report> }

test "whichever receiver comes back first, each fix is on the day that it gives" (
  start: SecondOfDay,
  restarts: List<Restart>,
) {
  var now = Moment.from_seconds(20_800 * day + start)
  var truth = List<Moment>(), lines = List<Text>()
  for restart in restarts[..] + [Restart { days_after: 0, before: [], step: 0, after: [] }] {
    now += (1 + Int(restart.days_after) % 30) * 24h
    main = Report { step: restart.step, from_backup: false, is_repeated_undated: false }
    for report in restart.before[..] + [main] + restart.after {
      now += report.step * 1s
      receiver = if report.from_backup { Receiver.backup } else { Receiver.main }
      for has_date in if report.is_repeated_undated {
        [true, false, true][..]
      } else {
        [true][..]
      } {
        truth.push(now)
        lines.push(fix_at(now, has_date, receiver))
      }
    }
  }

  found = dated(lines)
  expect found.timings.filter_map(timing => timing?.at) == truth
  expect found.disputed_date is none
}

// The main stops on the 7th, and comes back on the 9th just after these lines.
fn restart_with(lines: [Text]) -> List<Text> {
  [rmc("GP", "120000")][..] + lines + [rmc("GP", "120015", "090127")]
}

test "a backup's date that the main doesn't go on to confirm is still a disagreement" {
  lines = restart_with([each(rmc("GN", "120010", "080127"), rmc("GN", "120004", "090127"))])
  expect times(lines)[1].starts_with("07 ") and dated(lines).disputed_date == 2
}

test "a backup's date that the main confirms stands, even if its others don't" {
  lines = restart_with([rmc("GN", "120005", "090127"), rmc("GN", "120010", "240507")])
  expect times(lines)[1] == "09 12:00:05 line 4" and dated(lines).disputed_date == 3
}

test "at a restart, an undated fix stays on the earlier day until the second of the first date" {
  expect times(restart_with([gga("GN", "120010")]))[1] == "07 12:00:10 line 1"
  expect times(restart_with([
    gga("GN", "120009"),
    gga("GN", "120010"),
    rmc("GN", "120010", "090127"),
    gga("GN", "120011"),
  ]))[1..5]
    == ["07 12:00:09 line 1", "09 12:00:10 line 6", "09 12:00:10 line 6", "09 12:00:11 line 6"]
}

test "an undated trip that starts a little earlier in the day isn't merged with the last one" {
  expect times([gga("GP", "200000"), gga("GP", "193000")], Date.of(2027, 1, 7))
    == ["07 20:00:00 given", "08 19:30:00 assumed"]
}

fn timed(lines: [Text], station: Station) -> Dated {
  dates = date_fixes(recording_for(station, lines).readings, station.gap_seconds, none)
  Dated { ..dates, timings: dates.timings.filter(timing => timing is not none) }
}

// When a receiver sends its ZDA, in a second in which it has no fix.
type Order = before_the_loss | after_the_loss | both

test "whatever date a receiver gives while it has no fix, no fix is moved" (
  plan: Plan,
  order: Order,
  year: u8,
) {
  (log, station) = (plan.log(), plan.settings.station())
  var plain = List<Text>(), with_dates = List<Text>()
  for truth in log.truths {
    line = log.lines[truth.line - 1]
    var zda = ""
    if truth.meaning is :lost(receiver, _) and not log.truths.any(other => {
      other.second == truth.second and other.meaning is :fix(from, _, _) and from == receiver
    }) {
      clock = hhmmss(drawn_log.moment_of(truth.second))
      zda = nmea("{line[1..3]}ZDA,{clock},06,01,{1980 + Int(year)},,")
    }

    plain.extend(["", line, ""])
    with_dates.push(if order is :after_the_loss { "" } else { zda })
    with_dates.push(line)
    with_dates.push(if order is :before_the_loss { "" } else { zda })
  }

  expect timed(with_dates, station) == timed(plain, station)
}

test "a ZDA counts beside its own receiver's fix, and not otherwise" {
  zda = nmea("GPZDA,120000,07,01,2027,,")
  expect times([gga("GP", "120000"), zda, no_fix("GP", "120001")])[0] == "07 12:00:00 line 2"
  expect times([zda, gga("GP", "120010")])[1] == "07 12:00:10 line 1"
  expect dated([zda, gga("GN", "120005"), gga("GP", "120011")]) fails :no_date
  expect dated([zda, gga("GN", "120000")]) fails :no_date
}

test "losses of fix carry a date both ways, and --date is still the first fix's" {
  losses = [no_fix("GP", "235955"), no_fix("GP", "000005")]
  expect times([gga("GP", "235950")][..] + losses + [rmc("GP", "000010")])[0]
    == "06 23:59:50 line 4"
  expect times(losses[..] + [gga("GP", "000010")], Date.of(2027, 1, 7))[2] == "07 00:00:10 given"
}

test "a loss whose time isn't believed doesn't move the day" {
  expect times([rmc("GP", "120000"), no_fix("GP", "000007"), gga("GP", "120100")])[2]
    == "07 12:01:00 assumed"
}

test "losses of fix don't change a date that a receiver gives" {
  lines = [rmc("GP", "120000"), no_fix("GP", "120010"), rmc("GN", "120020", "090127")]
  expect times(lines)[2] == "09 12:00:20 line 3" and dated(lines).disputed_date is none
}

test "one receiver's losses don't count between two of the other's fixes, unless they take a day" {
  start = [rmc("GN", "110000"), rmc("GP", "120000")]
  expect times(start[..] + [no_fix("GN", "110001"), gga("GP", "120001")])[3] == "07 12:00:01 line 2"

  all_day = List.filled_by(8640, step => no_fix("GN", noon_plus((step + 1) * 10)))
  expect times(start[..] + all_day + [gga("GP", "120001")]).last() == "08 12:00:01 line 2"
}

// The main's fixes on each side of these lines have no date of their own.
fn between_undated(lines: [Text]) -> List<Text> {
  [gga("GP", "120020")][..] + lines + [gga("GP", "120021")]
}

test "a backup that's seconds out is checked against whatever dates the main's fixes" {
  by_rmc = [rmc("GN", "120038", "240507")]
  by_zda = [gga("GN", "120038"), nmea("GNZDA,120038,24,05,2007,,")]
  lines = between_undated(each(by_rmc[..], by_zda[..]))
  line = lines.size - 1
  expect dated([rmc("GP", "120010")][..] + lines).disputed_date == line + 1
  expect dated(lines[..] + [rmc("GP", "120031")]).disputed_date == line
  expect dated([rmc("GP", "120000"), no_fix("GP", "120010")][..] + lines).disputed_date == line + 2
  expect dated(lines, Date.of(2027, 1, 7)).disputed_date == line
}

test "a backup's date isn't checked against a guess, or between fixes over a gap apart" {
  backup = rmc("GN", "120050", "140127")
  expect dated([rmc("GP", "090000")][..] + between_undated([backup])).disputed_date is none
  expect dated([rmc("GP", "120020"), backup, rmc("GP", "120031")]).disputed_date is none
}

test "a backup's date that the main confirms stands, though it's checked against undated fixes" {
  lines = restart_with([rmc("GN", "120005", "090127"), gga("GP", "120006")])
  expect times(lines)[1] == "09 12:00:05 line 4" and dated(lines).disputed_date is none
}

import time
import ./helpers { gga, grouped, nmea, no_fix, rmc }

fn Word.summary(self) -> Text {
  match self {
    :silent => "-"
    :fix(fix) => "fix@{fix.line}"
    :no_fix(line) => "lost@{line}"
  }
}

// Each moment's time, and what the main and the backup said in it, on which line.
fn words(lines: [Text]) -> List<Text> {
  grouped(lines).snapshots.map(snapshot => {
    "{time.format(snapshot.at)[11..19]} {snapshot.main.summary()} {snapshot.backup.summary()}"
  })
}

fn depth(metres: Int) -> Text { nmea("SDDPT,{metres},0.0") }

test "the sentences of one second make one moment, and RMC's fix is preferred" {
  expect words([
    gga("GP", "120000.00"),
    gga("GN", "120000.50"),
    rmc("GP", "120000.00"),
    gga("GP", "120001"),
  ]) == ["12:00:00 fix@3 fix@2", "12:00:01 fix@4 -"]
}

test "late and repeated lines join the moments that they belong to" {
  lines = [rmc("GP", "120000"), rmc("GP", "120001"), rmc("GN", "120000")]
  expect words(lines[..] + lines) == ["12:00:00 fix@1 fix@3", "12:00:01 fix@2 -"]
}

test "a receiver that disowns a second has no fix in it" {
  expect words([rmc("GP", "120000"), no_fix("GP", "120000")]) == ["12:00:00 lost@2 -"]
  expect words([no_fix("GP", "120000"), rmc("GP", "120000")]) == ["12:00:00 lost@1 -"]
}

test "a lost fix keeps its time if that runs on from a fix, or up to one" {
  expect words([
    no_fix("GP", "235945"),
    no_fix("GP", "235955"),
    rmc("GP", "000000"),
    no_fix("GP", "000010"),
  ]) == ["23:59:45 lost@1 -", "23:59:55 lost@2 -", "00:00:00 fix@3 -", "00:00:10 lost@4 -"]
}

test "a lost fix with a wrong time or none is placed by its neighbours" {
  lost = no_fix("GP", each("", "000007"))
  expect words([rmc("GN", "120000"), lost, rmc("GN", "120001")])
    == ["12:00:00 lost@2 fix@1", "12:00:01 - fix@3"]
  expect words([rmc("GP", "120000"), lost, rmc("GP", "120003")])
    == ["12:00:00 fix@1 -", "12:00:01 lost@2 -", "12:00:03 fix@3 -"]
  expect words([rmc("GP", "120000"), lost, rmc("GP", "120001")])
    == ["12:00:00 fix@1 -", "12:00:01 fix@3 -"]
}

test "a moment takes the first depth after it, and a true heading before a magnetic one" {
  snapshots = grouped([
    rmc("GP", "120001"),
    rmc("GN", "120000"),
    nmea("HCHDM,10,M"),
    depth(4),
    nmea("HEHDT,8,T"),
    nmea("HEHDT,9,T"),
    depth(5),
  ]).snapshots

  expect snapshots[0].depth is none and snapshots[0].heading is none
  expect snapshots[1].depth == (4, 4.0)
  expect snapshots[1].heading == (5, Heading { degrees: 8.0, is_true: true })
}

test "a depth from before the first time, or from inside a break, is in no moment" {
  found = grouped([depth(1), rmc("GP", "120000"), depth(2), depth(3), rmc("GP", "120011")])
  expect found.untimed == [1, 3, 4]
  expect found.snapshots.all(snapshot => snapshot.depth is none)
}

test "a lost fix on a later day can't cancel a fix by passing through the same time" {
  later =
    List.filled_by(5, n => no_fix("GP", ["115940", "115950", "120000", "120010", "120020"][n]))
  expect words([rmc("GP", "120000")][..] + later + [rmc("GP", "130000", "140127")])
    == ["12:00:00 fix@1 -", "13:00:00 fix@7 -"]
}

test "one receiver's wrong time doesn't spoil the other's" {
  lines = [
    rmc("GP", "120000"),
    no_fix("GN", "000007"),
    no_fix("GP", "120010"),
    no_fix("GP", "120020"),
  ]
  expect words(lines) == ["12:00:00 fix@1 lost@2", "12:00:10 lost@3 -", "12:00:20 lost@4 -"]
}

// The date of each moment in which the main has no fix.
fn days_lost(lines: [Text]) -> List<Text> {
  grouped(lines).snapshots.filter(now => now.main is :no_fix(_)).map(now => "{time.date(now.at)}")
}

test "a loss stays on its own receiver's day, however far out the other's clock is" {
  backup = each(gga("GN", "110000"), rmc("GN", "120018", "240507"))
  expect days_lost([rmc("GP", "120000"), backup, no_fix("GP", "120010")]) == ["2027-01-07"]
}

test "a loss goes on a later day if the other receiver shows that the time has come round again" {
  (fix, lost) = (rmc("GP", "120000"), no_fix("GP", "120000"))
  expect days_lost([fix, gga("GN", "230000"), gga("GN", "110000"), lost]) == ["2027-01-08"]
  expect days_lost([fix, rmc("GN", "120000", "090127"), lost, rmc("GP", "120001", "090127")])
    == ["2027-01-09"]
}

test "a loss that takes the other receiver's day across a break says that it's assumed" {
  lines = [rmc("GP", "120000"), rmc("GN", "120000"), rmc("GN", "170000"), no_fix("GP", "120001")]
  expect grouped(lines).snapshots.map(now => now.date_source) == [:line(1), :assumed, :line(3)]
}

test "a late loss with no time goes before its receiver's next fix, and doesn't cancel one" {
  lost = no_fix("GP", each("", "000007"))
  expect words([rmc("GP", "120000"), rmc("GN", "120005"), lost, rmc("GP", "120003")])
    == ["12:00:00 fix@1 -", "12:00:02 lost@3 -", "12:00:03 fix@4 -", "12:00:05 - fix@2"]
  expect words([rmc("GP", "120000"), rmc("GN", "120005"), lost, rmc("GP", "120001")])
    == ["12:00:00 fix@1 -", "12:00:01 fix@4 -", "12:00:05 - fix@2"]
}

test "a loss with no time isn't moved before its receiver's next fix if there's a break between" {
  expect words([rmc("GN", "130000"), no_fix("GP", ""), rmc("GN", "130001"), rmc("GP", "120000")])
    == ["12:00:00 fix@4 -", "13:00:00 lost@2 fix@1", "13:00:01 - fix@3"]
}

test "while the clocks differ, a loss with no time follows its own fix, but not across a break" {
  start = [rmc("GN", "120018"), rmc("GP", "120000"), rmc("GN", "120019"), no_fix("GP", "")]
  expect words(start)[1] == "12:00:01 lost@4 -"
  expect words(start[..] + [rmc(each("GN", "GP"), "120020")])[1] == "12:00:01 lost@4 -"
  expect grouped(start[..] + [rmc("GN", "150000", "090127")]).untimed == [4]
}

test "the main's date is cited even if the backup's line comes between it and the fix" {
  date = each(nmea("GPZDA,120020,07,01,2027,,"), rmc("GP", "120020"))
  lines = [rmc("GP", "110000"), gga("GP", "120020"), gga("GN", "120038"), date]
  expect grouped(lines).snapshots.map(now => now.date_source) == [:line(1), :line(4), :assumed]
}

test "a depth that the backup's time can place doesn't fall back on the main's" {
  backup = gga("GN", "120018")
  found = grouped([rmc("GP", "120000"), backup, depth(2), backup, depth(3), rmc("GP", "120001")])
  expect found.snapshots.map(now => now.depth) == [(5, 3.0), none, (3, 2.0)]
}

test "a repeat of a fix cancels it, and stays in its second however far the other receiver goes" {
  var lines: List<Text> = [rmc("GP", "120000")]
  for step in 0..4 { lines += [gga("GN", "1200{step}0"), no_fix("GP", "120000")] }
  expect words(lines)
    == ["12:00:00 lost@3 fix@2", "12:00:10 - fix@4", "12:00:20 - fix@6", "12:00:30 - fix@8"]
  expect grouped(lines).untimed.is_empty()
}

test "a repeat of a time that isn't believed is placed by its neighbours, even near that time" {
  dead = no_fix("GP", "000000")
  expect words([rmc("GN", "235940"), dead, rmc("GN", "235945"), rmc("GN", "235955"), dead])
    == ["23:59:40 lost@2 fix@1", "23:59:45 - fix@3", "23:59:55 lost@5 fix@4"]
}

test "a repeat doesn't show that a line came before a break" {
  lines = [rmc("GP", "120000"), no_fix("GN", ""), depth(2), no_fix("GP", "120000")]
  expect grouped(lines[..] + [rmc("GP", "120011")]).untimed == [2, 3]
}

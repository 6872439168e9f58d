// Turns generated values into a log, and keeps what really happened for the models to work from.
import ./helpers { Said, line_from, nmea, station_file_with }
import ./station { Receiver, Station }

pub data Settings { gap: Gap, stop: Stop, slow: Slow }

pub table Gap | seconds: Int {
  usual       | 10
  short       | 2
  long        | 30
}

pub table Stop | seconds: Int {
  usual        | 60
  instant      | 1
  brief        | 12
}

// The receivers give 4 knots for 2 m/s, which is really 3.9.
pub table Slow | knots: F64 {
  usual        | 1.5
  tied         | 4.0
  brisk        | 5.0
}

pub fn Settings.station(self) -> Station {
  station.read(
    station_file_with(
      "\"gap_seconds\": {@gap.seconds}, \"stop_seconds\": {@stop.seconds}, \"stop_knots\": {@slow.knots}"
    )
  )
}

pub type Compass = no_heading | magnetic | true_north | magnetic_then_true
pub type Period = one | two | five | a_gap | over_a_gap

pub table Break | seconds: Int {
  ten_minutes   | 600
  hours         | 13 * 3600
  days          | 74 * 3600
}

// Places are an odd number of metres north and speeds are even, so no fix is on an area's edge.
pub table Place | metres: Int {
  slip          | 41
  slip_end      | 99
  afloat        | 101
  bay           | 501
  reef          | 1001
}

pub table Speed | metres_a_second: Int {
  fast          | 40
  faster        | 50
  steady        | 10
  slow          | 2
  still         | 0
}

// A wild position is the first of its spell. The near one is a jump only if it comes quickly.
pub table Wild | metres: Int {
  near         | 202
  far          | 9000
}

pub type Trouble = recorder_off(Break) | wild(Wild)
pub type Cycles = Int where 1 <= it <= 14

// A run of cycles in which the boat and its instruments keep doing the same thing. The boat lies
// still once it's where it was bound for.
pub data Spell {
  cycles: Cycles,
  period: Period,
  bound_for: Place,
  speed: Speed,
  main: Said,
  backup: Said,
  backup_goes_first: Bool,
  compass: Compass,
  has_depth: Bool,
  trouble: Trouble?,
}

pub type Spells = List<Spell> where it.size <= 16

pub data Plan { settings: Settings, from: Place, spells: Spells }

// An RMC has a speed and a date, and a GGA has neither.
pub type Meaning =
  | fix(Receiver, metres: Int, knots: Int?)
  | lost(Receiver, has_time: Bool)
  | heading(degrees: Int, is_true: Bool)
  | depth(Int)

// A sound line of the log, and the second in which it was really written.
pub data Truth { line: Int, second: Int, meaning: Meaning }

pub data Log { lines: List<Text> = [], truths: List<Truth> = [] }

// Second 0 is a minute before the new year.
pub fn moment_of(second: Int) -> Moment { Moment.from_seconds(1_798_761_540 + second) }

pub fn Plan.log(self) -> Log {
  var log = Log {}, second = 0, metres = @from.metres
  log.say(:main, :dated_fix, second, metres, 0)
  for spell in @spells {
    for cycle in 0..spell.cycles {
      trouble = if cycle == 0 { spell.trouble } else { none }
      wait = if trouble is some(:recorder_off(off)) {
        off.seconds
      } else {
        spell.period.seconds(@settings.gap)
      }

      second += wait
      reach = spell.speed.metres_a_second * wait
      metres += (spell.bound_for.metres - metres).clamp(-reach, reach)
      knots = if metres == spell.bound_for.metres { 0 } else { spell.speed.metres_a_second * 2 }
      reported = metres + if trouble is some(:wild(wild)) { wild.metres } else { 0 }
      log.add_cycle(spell, second, reported, knots)
    }
  }

  log
}

table Period.seconds(self, gap: Gap) -> Int {
  :one        | _ => 1
  :two        | _ => 2
  :five       | _ => 5
  :a_gap      | _ => gap.seconds
  :over_a_gap | _ => gap.seconds + 1
}

fn Log.add_cycle(edit self, spell: Spell, second: Int, metres: Int, knots: Int) {
  // No program can know that a whole day has passed, unless the log gives the date.
  last_fix = @truths.last_where(truth => truth.meaning is :fix(_, _, _))?.second else 0
  if second - last_fix > 20 * 3600 { @say(:main, :dated_fix, second, metres, knots) }

  if spell.backup_goes_first { @say(:backup, spell.backup, second, metres, knots) }
  @say(:main, spell.main, second, metres, knots)
  if not spell.backup_goes_first { @say(:backup, spell.backup, second, metres, knots) }

  // Each value is different, so that the table shows which one was kept.
  value = @lines.size % 300
  if spell.compass is :magnetic | :magnetic_then_true {
    @add(nmea("HCHDM,{value},M"), second, :heading(value, false))
  }

  if spell.compass is :true_north | :magnetic_then_true {
    @add(nmea("HEHDT,{value + 1},T"), second, :heading(value + 1, true))
  }

  if spell.has_depth { @add(nmea("SDDPT,{value},0.0"), second, :depth(value)) }
}

fn Log.say(edit self, receiver: Receiver, said: Said, second: Int, metres: Int, knots: Int) {
  line = line_from(receiver, said, moment_of(second), metres, knots)
  match said {
    :dated_fix => @add(line, second, :fix(receiver, metres, knots))
    :bare_fix => @add(line, second, :fix(receiver, metres, none))
    :lost => @add(line, second, :lost(receiver, true))
    :untimed_loss => @add(line, second, :lost(receiver, false))
    :corrupt | :nothing => @lines.push(line)
  }
}

fn Log.add(edit self, line: Str, second: Int, meaning: Meaning) {
  @lines.push(line)
  @truths.push(Truth { line: @lines.size, second, meaning })
}

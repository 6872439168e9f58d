// lifeboat-log LOG --station FILE --track FILE [--date DATE] [--summary [--trip N]] [--every N]
//
// This is the only module that touches files. The README lists the exit codes.
import cli
import io
import system
import time { Date }
import ./recording { Recording }
import ./report
import ./station { Station }
import ./summary { TripName }
import ./thinning { SlotSeconds }
import ./timing { DateError }
import ./track_table
import ./trips { TripEnds }
import ./voyage { Voyage }

// Reads a lifeboat's NMEA 0183 log, saves its track as CSV, and prints a draft timeline.
data Options {
  log: cli.File,
  station: cli.File,  // the station's receivers and named areas, as JSON
  track: cli.File,    // where to save the track table
  date: Date?,        // the UTC date of the first fix, as YYYY-MM-DD, if the log has none
  summary: Bool,      // print a summary of each trip in place of the timeline
  trip: TripName?,    // keep the summary and the table to one trip: its number, or last
  slot: Slot?,        // thin the table to about a row every N seconds, from 1 to 3600
} where summary or trip is none, "--trip needs --summary"

Options is cli.Cli {
  log as "LOG",
  station as "--station FILE",
  track as "--track FILE",
  date as "--date DATE",
  trip as "--trip N",
  slot as "--every N"
}

// An Int option would also take a sign.
data Slot { seconds: SlotSeconds }

Slot is Shown {
  fn text(self) -> Text { "{@seconds}" }
}

Slot is FromText {
  fn read(text: Str) -> Slot? {
    Slot { seconds: try SlotSeconds.of(try text.parse_digits(10)) }
  }
}

// What's printed.
type View = timeline | summary | one_trip(TripName)

type Failure = no_record(Text) | bad_input(Text) | write_failed(Text)

// `run` has the rule about what may be saved.
claim never uses files except [run]

fn Options.view(self) -> View {
  if @trip is some(name) { :one_trip(name) } else if @summary { :summary } else { :timeline }
}

fn read_station(path: Path) -> Station {
  text = io.read(path)
  station.read(text) catch e { fail Failure.bad_input("the station's file: {e}") }
}

fn read_log(path: Path, station: Station) -> Recording {
  var recording = Recording.new(station)
  io.reader(path).each_line(line => recording.add(line))
  recording
}

fn save_track(path: Path, voyage: Voyage, station: Station, trip: TripEnds?, slot: SlotSeconds?) {
  io.save_or_print(path, add => track_table.write(voyage, station, add, trip, slot))
}

fn run(log: Path, station_file: Path, track: Path, date: Date?, view: View, slot: SlotSeconds?) {
  // The track is never saved over the log or the station's file.
  claim before io.save_or_print(path, _) {
    io.is_same_file(path, log) returned false and io.is_same_file(path, station_file) returned false
  }

  claim never uses files except [files.read, io.save_or_print]

  if io.is_same_file(track, log) or io.is_same_file(track, station_file) {
    fail Failure.bad_input("--track names one of the inputs, which it would overwrite")
  }

  station = read_station(station_file)
  recording = read_log(log, station)
  voyage = voyage.assemble(recording, date) catch e {
    fail Failure.no_record(explain(e, recording))
  }

  (text, trip) = write_up(recording, voyage, view)
  save_track(track, voyage, station, trip, slot) catch e { fail Failure.write_failed("{e}") }
  io.write_stdout(text) catch e {
    what = if view is :timeline { "timeline" } else { "summary" }
    fail Failure.write_failed("the {what} is incomplete: {e}")
  }
}

// Returns the text to print, and the ends of the trip if one was asked for.
fn write_up(recording: Recording, voyage: Voyage, view: View) -> (Text, TripEnds?) {
  if view is :timeline { return (report.write(recording, voyage), none) }

  blocks = summary.draft(voyage, recording.station)
  :one_trip(name) = view else return (report.write_summary(recording, voyage, blocks), none)
  index = summary.pick(name, blocks.size) else {
    trips = blocks.size.with_noun("trip", "trips")
    fail Failure.bad_input("--trip names no trip: the log has {trips}")
  }

  text = report.write_summary(recording, voyage, blocks, only: index)
  (text, blocks[index].ends)
}

fn explain(error: DateError, recording: Recording) -> Text {
  match error {
    :no_fix => {
      // The usual cause is a receiver that the station's file has under the wrong name.
      clues = report.set_aside(recording).map(clue => "; {clue}").join("")
      "the log has no valid fix from the station's receivers{clues}"
    }
    :no_date => "the log has no date, so give the UTC date of its first fix with --date"
    :not_as_given(line) => "--date disagrees with the date on line {line} of the log"
    :out_of_range => "the log runs outside the years 0 to 9999"
  }
}

fn report_error(exit_code: u8, message: Str) -> u8 {
  io.report(exit_code, "lifeboat-log: {system.unquoted_line(message)}")
}

// Whatever is wrong with --every, even a missing value, the message gives its range.
fn report_usage(error: cli.Error) -> u8 {
  if error.name != "--every" { return cli.report(error) }
  cli.report(cli.invalid("lifeboat-log", "--every must be a number of seconds from 1 to 3600"))
}

fn main() -> u8 {
  options = cli.read<Options>("lifeboat-log") catch e { return report_usage(e) }
  run(
    options.log.path(),
    options.station.path(),
    options.track.path(),
    options.date,
    options.view(),
    options.slot?.seconds,
  ) catch e {
    return match e {
      Failure(:no_record(message)) => report_error(1, message)
      Failure(:bad_input(message)) => report_error(2, message)
      io.Error(unreadable) => report_error(2, "{unreadable}")
      Failure(:write_failed(message)) => report_error(3, message)
    }
  }

  0
}

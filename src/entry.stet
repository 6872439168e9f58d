// One entry of the timeline: what happened, and the lines of the log that show it.
import ./sentence { LineNumber }
import ./track { Gap, Millimetres, Point }

// Lines from `first` to `last`, including both.
pub data Span { first: LineNumber, last: LineNumber }

// `unseen_since` is set if the boat crossed the area's edge during a gap, which began then.
pub data Crossing { area: Text, unseen_since: Moment? }

// `is_whole` says that both the launch and the return were seen.
pub data Trip { duration: Duration, distance: Millimetres, gaps: Int, is_whole: Bool }

// In a stop, `from_gap` and `into_gap` say that the record breaks off at that end of it.
pub type Event =
  | record_starts
  | on_backup(main_has_no_fix: Bool)
  | on_main
  | under_way
  | launched(Crossing)
  | left(Crossing)
  | entered(Crossing)
  | returned(Crossing)
  | trip(Trip)
  | stopped(duration: Duration, from_gap: Bool, into_gap: Bool)
  | gap(Gap, until: Point)
  | record_ends

// `point` gives the entry its time and place.
pub type Entry {
  pub readonly point: Point,
  pub readonly event: Event,
  pub readonly lines: List<Span>,
}
  // No entry can be made that doesn't cite the fix that it stands on.
  claim @lines.any(span => span.first <= @point.fix.line <= span.last)

// An entry that cites its own point, and one other line if there is one.
pub fn Entry.new(point: Point, take event: Event, other: LineNumber? = none) -> Entry {
  own = point.fix.line
  second = other else return Entry { point, event, lines: [single(own)] }
  Entry { point, event, lines: [single(min(own, second)), single(max(own, second))] }
}

// An entry that rests on a run of points, and cites all the lines that they span.
pub fn Entry.spanning(point: Point, take event: Event, run: [Point]) -> Entry {
  claim every other in run {
    result.lines[0].first <= other.fix.line <= result.lines[0].last
  }

  var first = point.fix.line, last = point.fix.line
  for other in run {
    first = min(first, other.fix.line)
    last = max(last, other.fix.line)
  }

  Entry { point, event, lines: [Span { first, last }] }
}

fn single(line: LineNumber) -> Span { Span { first: line, last: line } }

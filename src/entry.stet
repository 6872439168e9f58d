// One entry of the timeline or a summary: what happened, and the lines of the log that show it.
import ./sentence { LineNumber }
import ./track { Gap, Millimetres, Point, has_leg }

// Lines from `first` to `last`, including both.
pub data Span { first: LineNumber, last: LineNumber }

// `unseen_since` is set if the boat crossed the area's edge during a gap, which began then.
pub data Crossing { area: Text, unseen_since: Moment? }

// `is_whole` says that both the launch and the return were seen.
pub data Trip { duration: Duration, distance: Millimetres, gaps: Int, is_whole: Bool }

// All of one trip's visits to an area.
pub data Visits { area: Text, count: Int, duration: Duration, last_at: Moment }

// Whether the record breaks off at each end of a stop or a halt, which may then have been longer.
pub data OpenEnds { from_gap: Bool, into_gap: Bool }

// `first` and `last` are the indexes of its end points.
pub fn OpenEnds.new(points: [Point], first: Size, last: Size) -> OpenEnds {
  OpenEnds { from_gap: not has_leg(points, first), into_gap: not has_leg(points, last + 1) }
}

pub type Event =
  | record_starts
  | on_backup(main_has_no_fix: Bool)
  | on_main
  | under_way
  | launched(Crossing)
  | left(Crossing)
  | entered(Crossing)
  | returned(Crossing)
  | trip(Trip)
  | stopped(duration: Duration, OpenEnds)
  | gap(Gap, until: Point)
  | record_ends
  // The rest are only in a summary.
  | no_launch
  | in_area(Visits)
  | halted(until: Moment, gaps: Int, OpenEnds)
  | no_return

// `point` gives the entry its time and place.
pub type Entry {
  pub readonly point: Point,
  pub readonly event: Event,
  pub readonly lines: List<Span>,
}
  // No entry can be made that doesn't cite the fix that it stands on.
  claim @lines.any(span => span.first <= @point.fix.line <= span.last)

pub spec fn Entry.cites_itself(self) -> Bool {
  @lines is [only] and only.first == @point.fix.line and only.last == @point.fix.line
}

// It cites its own fix and this line, and nothing between them.
pub spec fn Entry.cites_with(self, other: LineNumber) -> Bool {
  @lines is [earlier, later]
    and earlier.first == earlier.last == min(@point.fix.line, other)
    and later.first == later.last == max(@point.fix.line, other)
}

// It cites the shortest span of lines that has all these fixes.
pub spec fn Entry.cites_run(self, run: [Point]) -> Bool {
  @lines is [span]
    and (every point in run { span.first <= point.fix.line <= span.last })
    and (any point in run { point.fix.line == span.first })
    and any point in run { point.fix.line == span.last }
}

// An entry that cites its own point, and one other line if there is one.
pub fn Entry.new(point: Point, take event: Event, other: LineNumber? = none) -> Entry {
  claim identical(result.point, point) and identical(result.event, old event)
  claim if other is some(line) { result.cites_with(line) } else { result.cites_itself() }

  own = point.fix.line
  second = other else return Entry { point, event, lines: [single(own)] }
  Entry { point, event, lines: [single(min(own, second)), single(max(own, second))] }
}

// An entry that rests on a run of points, and cites all the lines that they span.
pub fn Entry.spanning(point: Point, take event: Event, run: [Point]) -> Entry {
  proved require any other in run { other.fix.line == point.fix.line }
  claim identical(result.point, point) and identical(result.event, old event)
  claim result.cites_run(run)

  var first = point.fix.line, last = point.fix.line
  for other in run {
    first = min(first, other.fix.line)
    last = max(last, other.fix.line)
  }

  Entry { point, event, lines: [Span { first, last }] }
}

fn single(line: LineNumber) -> Span { Span { first: line, last: line } }

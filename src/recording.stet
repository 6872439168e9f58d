// A log as it's read, a line at a time: the sentences that can be used, and the lines that can't.
import ./frame { Damage }
import ./sentence { Content, Fix, LineNumber }
import ./station { Receiver, Station }

// `receiver` is none for a heading or a depth.
pub data Reading { line: LineNumber, receiver: Receiver?, content: Content }

// Why a line was set aside. A receiver is named by its tag, if it has one, or else its talker.
pub type Reason = damaged(Damage) | unknown_receiver(Text)

// Every list here is in the order of the log. `log` has all its lines, for the claims to refer to.
pub type Recording {
  pub readonly station: Station,
  pub readonly log: ProofOnly<List<List<u8>>> = proof_only([]),
  pub readonly line_count: Int = 0,
  pub readonly readings: List<Reading> = [],
  pub readonly set_aside: Map<Reason, List<LineNumber>> = Map(),
}
  claim @line_count == @log.size

  // No line has two readings.
  claim every later, reading in @readings {
    reading.line <= @line_count
      and every earlier in 0..later { @readings[earlier].line < reading.line }
  }

  // Every fix that's kept is borne out by the line of the log that it names.
  claim every reading in @readings {
    if reading.content is :fix(second, _, fix) {
      fix.line == reading.line
        and reading.receiver is some(receiver)
        and attests(@log, @station, receiver, second, fix)
    }
  }

// The fix's line is an intact sentence from this receiver, which calls it valid and gives this
// position for this second of the day.
pub spec fn attests(
  log: [List<u8>],
  station: Station,
  receiver: Receiver,
  second: Int,
  fix: Fix,
) -> Bool {
  1 <= fix.line <= log.size
    and line_attests(log[fix.line - 1].trim(), station, receiver, second, fix)
}

spec fn line_attests(
  line: [u8],
  station: Station,
  receiver: Receiver,
  second: Int,
  fix: Fix,
) -> Bool {
  line.size <= Size.max_items()
    and frame.read(line) returns intact
    and frame.carries(line, intact.body)
    and sentence.says_valid(intact.body)
    and sentence.states(intact.body, second, fix.position)
    and station.sender(intact.source, sentence.field(intact.body, 0)[..2]) == receiver
}

pub fn Recording.new(station: Station) -> Recording {
  claim identical(result.station, station) and result.log.size == 0

  Recording { station }
}

pub fn Recording.add(edit self, line: [u8]) {
  claim @log == old @log + [line] and identical(@station, old @station)

  // Nothing that was kept is lost, and whatever a known receiver says about its fix is kept.
  claim (old @readings).is_prefix_of(@readings)
  claim if sentence.read(line.trim(), @line_count) returns said
      and said.content is :fix(_, _, _) | :no_fix(_)
      and @station.sender(said.source, said.talker) is some(receiver) {
    @readings.last() is some(kept)
      and kept.line == @line_count
      and kept.receiver == receiver
      and identical(kept.content, said.content)
  }

  @line_count += 1
  @log = proof_only(@log + [line])
  text = line.trim()
  if text.is_empty() { return }
  said = sentence.read(text, @line_count) catch damage { return @put_aside(:damaged(damage)) }
  match said.content {
    :unused => {}
    :heading(_) | :depth(_) => @keep(none, said.content)
    :fix(_, _, _) | :no_fix(_) | :date(_, _) => match @station.receiver(said.source, said.talker) {
      some(receiver) => @keep(receiver, said.content)
      none => @put_aside(:unknown_receiver((said.source else said.talker).utf8_lossy()))
    }
  }
}

fn Recording.keep(edit self, receiver: Receiver?, content: Content) {
  proved require if content is :fix(second, _, fix) {
    fix.line == @line_count
      and receiver is some(from)
      and attests(@log, @station, from, second, fix)
  }

  proved require every reading in @readings { reading.line < @line_count }

  @readings.push(Reading { line: @line_count, receiver, content })
}

fn Recording.put_aside(edit self, take reason: Reason) {
  @set_aside.get_or_insert(reason, []).push(@line_count)
}

// A log as it's read, a line at a time: the sentences that can be used, and the lines that can't.
import ./frame { Damage }
import ./sentence { Content, LineNumber }
import ./station { Receiver, Station }

// `receiver` is none for a heading or a depth.
pub data Reading { line: LineNumber, receiver: Receiver?, content: Content }

// Why a line was set aside. A receiver is named by its tag, if it has one, or else its talker.
pub type Reason = damaged(Damage) | unknown_receiver(Text)

// Every list here is in the order of the log.
pub type Recording {
  pub readonly line_count: Int = 0,
  pub readonly readings: List<Reading> = [],
  pub readonly set_aside: Map<Reason, List<LineNumber>> = Map(),
}

pub fn Recording.new() -> Recording { Recording {} }

pub fn Recording.add(edit self, station: Station, line: [u8]) {
  @line_count += 1
  text = line.trim()
  if text.is_empty() { return }
  said = sentence.read(text, @line_count) catch damage { return @put_aside(:damaged(damage)) }
  match said.content {
    :unused => {}
    :heading(_) | :depth(_) => @keep(none, said.content)
    :fix(_, _, _) | :no_fix(_) | :date(_, _) => match station.receiver(said.source, said.talker) {
      some(receiver) => @keep(receiver, said.content)
      none => @put_aside(:unknown_receiver((said.source else said.talker).utf8_lossy()))
    }
  }
}

fn Recording.keep(edit self, receiver: Receiver?, content: Content) {
  @readings.push(Reading { line: @line_count, receiver, content })
}

fn Recording.put_aside(edit self, take reason: Reason) {
  @set_aside.get_or_insert(reason, []).push(@line_count)
}

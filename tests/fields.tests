// What the examples of whole sessions share.

import completion { Candidate, Direction, Options, Outcome, Quoting, Reply, Session }
import /src/helpers { line_of, marked }

pub const divided = Options { dividers: "=:,/" }
pub const any_case = Options { case: :insensitive }
pub const divided_any_case = Options { ..divided, case: :insensitive }

// A shell's conventions, in which a typed $ is meant to expand as well as a ~.
pub const with_variables = Quoting.posix("~$")

pub fn file(text: Str) -> Candidate { Candidate { text } }

pub fn folder(text: Str, is_literal: Bool = false) -> Candidate {
  Candidate { text, suffix: '/', is_literal }
}

pub type Key =
  | tab
  | back_tab
  | arrow(Direction)
  | accept
  | cancel
  | reset
  | typed(Char)
  | remove_suffix

// Stands in for a caller, which keeps the line and hands each key to the session.
pub data Field { session: Session, candidates: List<Candidate>, reply: Reply }

pub fn Field.new(
  line: Str,
  take candidates: List<Candidate>,
  quoting: Quoting = Quoting.posix(),
  options: Options = Options {},
) -> Field {
  var session = Session(quoting, options)
  reply = session.reset(line_of(line))
  Field { session, candidates, reply }
}

// Returns what the key did, and the line that it leaves.
pub fn Field.press(edit self, key: Key) -> (Outcome, Text) {
  line = @reply.line
  @reply = match key {
    :tab => @session.tab(line, @candidates)
    :back_tab => @session.back_tab(line, @candidates)
    :arrow(direction) => @session.move(line, direction, 30)
    :accept => @session.accept(line)
    :cancel => @session.cancel(line)
    :reset => @session.reset(line)
    :typed(char) => @session.type_char(line, char)
    :remove_suffix => @session.remove_suffix(line)
  }

  (@reply.outcome, marked(@reply.line))
}

pub fn Field.tabbed(take self) -> Text { @press(:tab).1 }

pub fn Field.outcome_of_tab(take self) -> Outcome { @press(:tab).0 }

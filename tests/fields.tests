// What the examples of whole sessions share.

import completion { Candidate, Case, Line, Options, Outcome, Quoting, Reply, Session }
import /src/helpers { line_of, marked }

pub fn file(text: Str) -> Candidate { Candidate { text } }

pub fn folder(text: Str, is_literal: Bool = false) -> Candidate {
  Candidate { text, suffix: '/', is_literal }
}

// Stands in for a caller. Each key returns the line that it leaves.
pub data Field { session: Session, candidates: List<Candidate>, reply: Reply }

pub fn Field.new(
  line: Str,
  take candidates: List<Candidate>,
  quoting: Quoting = Quoting.posix(),
  dividers: Str = "=:,/",
  case: Case = :sensitive,
) -> Field {
  var session = Session(quoting, Options { case, dividers })
  reply = session.reset(line_of(line))
  Field { session, candidates, reply }
}

pub fn Field.show(edit self, take reply: Reply) -> Text {
  @reply = reply
  marked(@reply.line)
}

pub fn Field.tab(edit self) -> Text { @show(@session.tab(@reply.line, @candidates)) }

pub fn Field.back_tab(edit self) -> Text { @show(@session.back_tab(@reply.line, @candidates)) }

pub fn Field.accept(edit self) -> Text { @show(@session.accept(@reply.line)) }

pub fn Field.cancel(edit self) -> Text { @show(@session.cancel(@reply.line)) }

pub fn Field.remove_suffix(edit self) -> Text { @show(@session.remove_suffix(@reply.line)) }

pub fn Field.type_char(edit self, char: Char) -> Text {
  @show(@session.type_char(@reply.line, char))
}

pub fn Field.tabbed(take self) -> Text { @tab() }

pub fn Field.outcome_of_tab(take self) -> Outcome { @session.tab(@reply.line, @candidates).outcome }

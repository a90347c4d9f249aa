// What the laws share. A law is a function that makes a session's public calls, and says whether a
// rule held. Each is proved for every state of a session, and is never run.
//
// - pieces.stet: which word and piece are completed, and that the head and tail stay.
// - presses.stet: which press does what, the menu, canceling and refusals.
// - extending.stet: what's inserted for several matches, and that they all still match.
// - writing.stet: that a candidate reads back, and keeps the person's quote.
// - literals.stet: that a literal candidate has nothing left to expand.
// - typing.stet: typed characters, suffixes and the caller's own edits.

part of sessions

type Key = tab(List<Candidate>) | back_tab(List<Candidate>) | arrow(Direction, Size)

fn handle(edit session: Session, line: Line, key: Key) -> Reply {
  match key {
    :tab(candidates) => session.tab(line, candidates)
    :back_tab(candidates) => session.back_tab(line, candidates)
    :arrow(direction, width) => session.move(line, direction, width)
  }
}

// Every call that a session has for a key.
type Call = key(Key) | accept | cancel | typed(Char) | remove_suffix | reset

fn make(edit session: Session, line: Line, call: Call) -> Reply {
  match call {
    :key(key) => handle(edit session, line, key)
    :accept => session.accept(line)
    :cancel => session.cancel(line)
    :typed(char) => session.type_char(line, char)
    :remove_suffix => session.remove_suffix(line)
    :reset => session.reset(line)
  }
}

// Returns the menu that's open, for a caller who has this line.
fn open_menu(session: Session, line: Line) -> Menu? {
  if line == session.line and session.phase is :choosing(choice) { choice.menu } else { none }
}

// Returns the piece that a key would complete if the menu were closed.
fn piece_for(session: Session, line: Line, key: Key) -> Piece {
  searches.find(session.quoting, session.options, line, session.word(line), offered(key)).piece
}

// The candidates of a press that match this piece.
spec fn matches_for(session: Session, piece: Piece, key: Key) -> [Candidate] {
  matching.distinct_matches(session.options.case, piece.front(), piece.back(), offered(key))
}

// Returns what the candidates that match this piece start with. There has to be one.
fn shared_prefix_for(session: Session, piece: Piece, key: Key) -> List<Char> {
  case = session.options.case
  matching.shared_prefix(case, matching.matches(case, piece.front(), piece.back(), offered(key)))
}

// Returns the piece that a candidate is written over. It's `piece` itself, unless that has a back
// with something to expand. `expansion_steps.fill` says what's so of it then.
fn filled(quoting: Quoting, piece: Piece, candidate: Candidate) -> Piece {
  proved require piece.is_sound(quoting)

  expansion_steps.fill(quoting, piece, candidate.text.char_list(), candidate.is_literal)
}

fn filled_for_first_match(session: Session, piece: Piece, key: Key) -> Piece? {
  proved require piece.is_sound(session.quoting)

  matches = matching.matches(session.options.case, piece.front(), piece.back(), offered(key))
  filled(session.quoting, piece, try matches.first())
}

fn offered(key: Key) -> [Candidate] {
  if key is :tab(candidates) | :back_tab(candidates) { candidates } else { [] }
}

// Returns what the word reads as from the end of the piece's head to the caret.
spec fn inserted(session: Session, piece: Piece, line: Line) -> [Char] {
  text = reader.parse(session.quoting, line.before).text
  text[min(head_of(session, piece).size, text.size)..]
}

spec fn head_of(session: Session, piece: Piece) -> [Char] {
  reader.parse(session.quoting, piece.lead).text
}

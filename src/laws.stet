// The rules in NOTES.md, each as a function that makes a session's public calls and says whether
// the rule held. They're proved for every state of a session, and are never run. press_laws.stet,
// typing_laws.stet and literal_laws.stet have more.

part of sessions

type Key = tab(List<Candidate>) | back_tab(List<Candidate>) | arrow(Direction, Size)

fn handle(edit session: Session, line: Line, key: Key) -> Reply {
  match key {
    :tab(candidates) => session.tab(line, candidates)
    :back_tab(candidates) => session.back_tab(line, candidates)
    :arrow(direction, width) => session.move(line, direction, width)
  }
}

// Every call that a session has for a key.
type Call = key(Key) | accept | cancel | typed(Char) | remove_suffix | reset

fn make(edit session: Session, line: Line, call: Call) -> Reply {
  match call {
    :key(key) => handle(edit session, line, key)
    :accept => session.accept(line)
    :cancel => session.cancel(line)
    :typed(char) => session.type_char(line, char)
    :remove_suffix => session.remove_suffix(line)
    :reset => session.reset(line)
  }
}

// Returns the menu that's open, for a caller who has this line.
fn open_menu(session: Session, line: Line) -> Menu? {
  if line == session.line and session.phase is :choosing(choice) { choice.menu } else { none }
}

// Returns the piece that a key would complete if the menu were closed.
fn piece_for(session: Session, line: Line, key: Key) -> Piece {
  searches.find(session.quoting, session.options, line, session.word(line), offered(key)).piece
}

// Returns the piece that a candidate is written over. It's `piece` itself, unless that has a back
// with something to expand. `expansion_steps.fill` says what's so of it then.
fn filled(quoting: Quoting, piece: Piece, candidate: Candidate) -> Piece {
  proved require piece.is_sound(quoting)

  expansion_steps.fill(quoting, piece, candidate.text.char_list(), candidate.is_literal)
}

fn filled_for_first_match(session: Session, piece: Piece, key: Key) -> Piece? {
  proved require piece.is_sound(session.quoting)

  matches = matching.matches(session.options.case, piece.front(), piece.back(), offered(key))
  filled(session.quoting, piece, try matches.first())
}

fn offered(key: Key) -> [Candidate] {
  if key is :tab(candidates) | :back_tab(candidates) { candidates } else { [] }
}

// Returns what the word reads as from the end of the piece's head to the caret.
spec fn inserted(session: Session, piece: Piece, line: Line) -> [Char] {
  text = reader.parse(session.quoting, line.before).text
  text[min(head_of(session, piece).size, text.size)..]
}

spec fn head_of(session: Session, piece: Piece) -> [Char] {
  reader.parse(session.quoting, piece.lead).text
}

// The other laws say that the rest of the line is left alone, and take `Session.word`'s answer for
// what the rest is. This says that it loses none of the line, and finds the word's real extent.
fn the_word_has_its_real_extent(session: Session, line: Line) -> ProofOnly<Bool> {
  claim result

  word = session.word(line)
  proof_only(
    word.lead + word.raw + word.rest == line.before + line.after
      and word.lead.size <= line.before.size
      and word.is_whole(session.quoting)
      and words.is_word_end(session.quoting, line, line.after.size - word.rest.size)
  )
}

// Extending makes the piece longer, changes nothing else, and rules out no candidate that matched.
// middle_laws.stet covers a piece with a back.
fn extending_keeps_every_match(edit session: Session, line: Line, key: Key) -> ProofOnly<Bool> {
  claim result

  piece = piece_for(session, line, key)
  reply = handle(edit session, line, key)
  if reply.outcome is not :extended or piece.back_size > 0 { return proof_only(true) }

  spec case = session.options.case
  spec found = matching.distinct_matches(case, piece.front(), piece.back(), offered(key))
  spec is_literal = found.all(candidate => candidate.is_literal)
  spec longer = inserted(session, piece, reply.line)
  shared = matching.shared_prefix(
    session.options.case,
    matching.matches(session.options.case, piece.front(), piece.back(), offered(key)),
  )

  // Naming what was inserted keeps the search short.
  prove found.size > 1
  prove writer.is_rewritten_as(session.quoting, piece, reply.line, shared, is_literal)
    and longer == shared
  read_back = session.word(reply.line).reading.text
  proof_only(
    longer.size > piece.reading.text.size
      and (piece.has_tail() or read_back == head_of(session, piece) + longer)
      and writer.is_rewritten_as(session.quoting, piece, reply.line, longer, is_literal)
      and every candidate in offered(key) {
        if matching.fits(case, candidate.text.char_list(), piece.front(), piece.back()) {
          matching.starts_with(case, candidate.text.char_list(), longer)
        }
      }
  )
}

// A piece that Tab finishes reads back as a candidate that matched it, followed by its suffix.
fn finished_word_reads_back(edit session: Session, line: Line, key: Key) -> ProofOnly<Bool> {
  claim result

  piece = piece_for(session, line, key)
  reply = handle(edit session, line, key)
  if reply.outcome is not :finished { return proof_only(true) }

  spec found =
    matching.distinct_matches(session.options.case, piece.front(), piece.back(), offered(key))
  over = filled_for_first_match(session, piece, key) else return proof_only(false)
  proof_only(
    found.size == 1
      and offered(key).has(found[0])
      and matching.fits(
        session.options.case,
        found[0].text.char_list(),
        piece.front(),
        piece.back(),
      )
      and suffixes.is_finished_with(session.quoting, over, reply.line, found[0])
  )
}

// While cycling, the piece at the caret reads back as the menu's selection.
fn selection_reads_back(edit session: Session, line: Line, key: Key) -> ProofOnly<Bool> {
  claim result

  reply = handle(edit session, line, key)
  if reply.outcome is not :selected { return proof_only(true) }

  :choosing(choice) = session.phase else return proof_only(false)
  menu = reply.menu else return proof_only(false)
  selection = menu.selection() else return proof_only(false)
  text = selection.text.char_list()
  spec piece = choice.piece
  over = filled(session.quoting, choice.piece, selection)
  read_back = session.word(reply.line).reading.text
  proof_only(
    (piece.has_tail() or read_back == head_of(session, piece) + text)
      and writer.is_finished_as(session.quoting, over, reply.line, text, selection.is_literal)
  )
}

// A piece that ended in a quote ends in the same kind after any press that rewrites it, and one
// that ended outside quotes stays out of them unless an escape won't do. The laws above and below
// say more about the style, by `writer.is_written_as`.
fn a_press_keeps_the_quote(edit session: Session, line: Line, key: Key) -> ProofOnly<Bool> {
  claim result

  reply = handle(edit session, line, key)
  if reply.outcome is not :extended | :selected { return proof_only(true) }

  piece = if session.phase is :choosing(choice) and choice.menu.selection() is some(selection) {
    filled(session.quoting, choice.piece, selection)
  } else {
    piece_for(session, line, key)
  }

  // `middles.extend` has the claim for this, since the caret isn't at the piece's end.
  if reply.outcome is :extended and piece.back_size > 0 { return proof_only(true) }

  spec text = inserted(session, piece, reply.line)

  // Naming what was inserted keeps the search short.
  prove if reply.outcome is :selected {
    reply.menu is some(menu)
      and menu.selection() is some(selection)
      and writer.is_written_as(
        session.quoting,
        piece,
        reply.line.before,
        selection.text.char_list(),
        selection.is_literal,
      )
      and text == selection.text.char_list()
  }

  spec found =
    matching.distinct_matches(session.options.case, piece.front(), piece.back(), offered(key))
  prove if reply.outcome is :extended { found.size > 1 }
  if reply.outcome is :extended {
    matches = matching.matches(session.options.case, piece.front(), piece.back(), offered(key))
    shared = matching.shared_prefix(session.options.case, matches)
    prove styles.keeps_style(session.quoting, piece, reply.line.before, shared) and text == shared
  }

  prove styles.keeps_style(session.quoting, piece, reply.line.before, text)

  spec began = styles.ending_quote(piece.reading.mode)
  spec mode = reader.parse(session.quoting, reply.line.before).mode
  proof_only(
    styles.keeps_style(session.quoting, piece, reply.line.before, text)
      and if began is none {
        mode.open_quote() is none or styles.needs_new_quote(session.quoting, piece, text)
      } else {
        styles.ending_quote(mode) == began
      }
  )
}

// An accepted selection reads back too, both with its suffix and once that's removed.
fn accepted_word_reads_back(edit session: Session) -> ProofOnly<Bool> {
  claim result

  :choosing(choice) = session.phase else return proof_only(true)
  selection = choice.menu.selection() else return proof_only(true)
  text = selection.text.char_list()
  spec candidate = selection
  piece = filled(session.quoting, choice.piece, selection)
  accepted = session.accept(session.line)
  trimmed = session.remove_suffix(copy accepted.line)
  proof_only(
    suffixes.is_finished_with(session.quoting, piece, accepted.line, candidate)
      and (trimmed.line == accepted.line
        or writer.is_finished_as(session.quoting, piece, trimmed.line, text, candidate.is_literal))
  )
}

// However long the cycling goes on, canceling gives back the line from before the menu opened.
fn canceling_restores_the_line(
  edit session: Session,
  line: Line,
  opener: Key,
  keys: [Key],
) -> Bool {
  claim result

  var reply = handle(edit session, line, opener)
  if reply.outcome is not :listed { return true }
  for key in keys {
    invariant session.line == reply.line
      and session.phase is :choosing(choice)
      and choice.origin == line

    reply = handle(edit session, reply.line, key)
  }

  canceled = session.cancel(reply.line)
  canceled.line == line and canceled.menu is none
}

// Whatever calls came before, no press changes the line if its word starts in an unread part. That
// covers cycling too, since a menu only opens outside one, and a selection starts where its word
// did.
fn a_word_in_an_unread_part_is_left_alone(
  quoting: Quoting,
  options: Options,
  history: [(Line, Call)],
  line: Line,
  key: Key,
) -> Bool {
  claim result

  var session = Session(quoting, options)
  for (given, call) in history {
    invariant identical(session.quoting, quoting) and has_no_menu_in_part(session)

    _ = make(edit session, given, call)
  }

  if not unread.ends_in_part(quoting, session.word(line).lead) { return true }
  proof if session.phase is :choosing(choice) and line == session.line {
    words.has_one_start(
      quoting,
      line.before,
      session.word(line).lead,
      session.word(choice.origin).lead,
    )
  }

  reply = handle(edit session, line, key)
  reply.line == line and reply.menu is none
}

spec fn has_no_menu_in_part(session: Session) -> Bool {
  :choosing(choice) = session.phase else return true
  lead = session.word(choice.origin).lead
  not unread.ends_in_part(session.quoting, lead)
    and words.is_lead_of(session.quoting, lead, choice.piece.lead)
    and words.is_lead_of(session.quoting, lead, session.line.before)
}

// Once the caller has changed the line, no key brings back an earlier one or removes a suffix.
fn an_edit_is_never_undone(session: Session, line: Line, char: Char) -> Bool {
  claim result

  if line == session.line { return true }
  var canceling = copy session
  var accepting = copy session
  var trimming = copy session
  var typing = copy session
  typed = typing.type_char(line, char).line
  canceling.cancel(line).line == line
    and accepting.accept(line).line == line
    and trimming.remove_suffix(line).line == line
    and typed.before == line.before + [char]
    and typed.after == line.after
}

// Nor does any other call, Tab included: it does just what it would do in a new session.
fn an_edit_starts_afresh(edit session: Session, line: Line, call: Call) -> ProofOnly<Bool> {
  claim result

  if line == session.line { return proof_only(true) }
  var fresh = Session(session.quoting, session.options)
  expected = make(edit fresh, line, call)
  reply = make(edit session, line, call)
  proof_only(identical(reply, expected) and identical(session, fresh))
}

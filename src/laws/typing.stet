// What a typed character does, when a suffix is removed, and what becomes of the caller's edits.

part of sessions

// Whatever calls came before, nothing is taken out of the line unless the last one to do anything
// was a Tab or an `accept` that finished a word.
fn only_a_fresh_suffix_is_removed(
  quoting: Quoting,
  options: Options,
  history: [(Line, Call)],
  line: Line,
  char: Char,
) -> Bool {
  claim result

  var session = Session(quoting, options), just_finished: Line? = none
  for (given, call) in history {
    invariant if session.phase is :after_suffix(_) { just_finished == session.line }

    reply = make(edit session, given, call)
    if reply.outcome is :finished and call is not :typed(_) {
      just_finished = reply.line
    } else if reply.outcome is not :unchanged or call is :reset or just_finished != given {
      just_finished = none
    }
  }

  if just_finished == line { return true }
  is_selections_suffix = open_menu(session, line) is some(menu) and menu.selection()?.suffix == char
  next = next_keys(session, line, char)
  next.trimmed == line and (is_selections_suffix or is_typed_into(line, char, next.typed))
}

// Even right after a suffix or a selection, a reset keeps the line, and only closes the menu.
fn a_reset_keeps_the_line(edit session: Session, line: Line) -> Bool {
  claim result

  reply = session.reset(line)
  reply.line == line and reply.menu is none and reply.outcome is :unchanged
}

// Typing a selection's suffix finishes it, and any other character goes right after it.
fn typing_keeps_the_selection(edit session: Session, char: Char) -> ProofOnly<Bool> {
  claim result

  :choosing(choice) = session.phase else return proof_only(true)
  selection = choice.menu.selection() else return proof_only(true)
  spec candidate = selection
  is_suffix = selection.suffix == char
    and if choice.piece.has_tail() {
      choice.piece.divider == char or (char != ' ' and not session.quoting.is_break(char))
    } else {
      char != ' ' or session.quoting.is_break(' ')
    }

  piece = filled(session.quoting, choice.piece, selection)
  line = copy session.line
  reply = session.type_char(copy line, char)
  proof_only(
    reply.menu is none
      and if is_suffix {
        suffixes.is_finished_with(session.quoting, piece, reply.line, candidate)
      } else {
        is_typed_into(line, char, reply.line)
      }
  )
}

// After Tab has finished a word, the next key can remove the suffix that it added, and no more.
fn a_finished_word_loses_just_its_suffix(
  edit session: Session,
  line: Line,
  key: Key,
  char: Char,
) -> ProofOnly<Bool> {
  claim result

  piece = piece_for(session, line, key)
  spec found = matches_for(session, piece, key)
  reply = handle(edit session, line, key)
  if reply.outcome is not :finished { return proof_only(true) }

  prove found.size == 1
  spec text = found[0].text.char_list()
  prove (session.phase is :after_suffix(_))
    == suffixes.adds_suffix(session.quoting, piece, text, found[0].suffix)
  prove session.line == reply.line and session.phase is not :choosing(_)

  over = filled_for_first_match(session, piece, key) else return proof_only(false)
  prove (session.phase is :after_suffix(_))
    == suffixes.adds_suffix(session.quoting, over, text, found[0].suffix)
  prove if session.phase is :after_suffix(suffix) {
    found[0].suffix == suffix.char
      and suffix.is_before_tail == over.has_tail()
      and writer.is_finished_as(session.quoting, over, suffix.without, text, found[0].is_literal)
  }

  next = next_keys(session, reply.line, char)
  proof_only(
    found.size == 1 and loses_just_its_suffix(session, over, found[0], reply.line, char, next)
  )
}

// The same goes for a selection that has been accepted.
fn an_accepted_word_loses_just_its_suffix(edit session: Session, char: Char) -> ProofOnly<Bool> {
  claim result

  :choosing(choice) = session.phase else return proof_only(true)
  selection = choice.menu.selection() else return proof_only(true)
  spec candidate = selection
  piece = filled(session.quoting, choice.piece, selection)
  reply = session.accept(session.line)
  next = next_keys(session, reply.line, char)
  proof_only(loses_just_its_suffix(session, piece, candidate, reply.line, char, next))
}

// Once the caller has changed the line, no key brings back an earlier one or removes a suffix.
fn an_edit_is_never_undone(session: Session, line: Line, char: Char) -> Bool {
  claim result

  if line == session.line { return true }
  var canceling = copy session
  var accepting = copy session
  var trimming = copy session
  var typing = copy session
  typed = typing.type_char(line, char).line
  canceling.cancel(line).line == line
    and accepting.accept(line).line == line
    and trimming.remove_suffix(line).line == line
    and typed.before == line.before + [char]
    and typed.after == line.after
}

// Nor does any other call, Tab included: it does just what it would do in a new session.
fn an_edit_starts_afresh(edit session: Session, line: Line, call: Call) -> ProofOnly<Bool> {
  claim result

  if line == session.line { return proof_only(true) }
  var fresh = Session(session.quoting, session.options)
  expected = make(edit fresh, line, call)
  reply = make(edit session, line, call)
  proof_only(identical(reply, expected) and identical(session, fresh))
}

// What the line would be after `remove_suffix`, or else after a typed character.
data NextKeys { trimmed: Line, typed: Line }

fn next_keys(session: Session, line: Line, char: Char) -> NextKeys {
  var trimming = copy session
  var typing = copy session
  NextKeys { trimmed: trimming.remove_suffix(line).line, typed: typing.type_char(line, char).line }
}

fn is_typed_into(line: Line, char: Char, typed: Line) -> Bool {
  typed.before == line.before + [char] and typed.after == line.after
}

spec fn loses_just_its_suffix(
  session: Session,
  piece: Piece,
  candidate: Candidate,
  finished: Line,
  char: Char,
  next: NextKeys,
) -> Bool {
  quoting = session.quoting
  text = candidate.text.char_list()
  if not suffixes.adds_suffix(quoting, piece, text, candidate.suffix) {
    return next.trimmed == finished and is_typed_into(finished, char, next.typed)
  }

  suffix = candidate.suffix else return false
  is_divider = session.options.dividers.char_list().has(char) and not quoting.needs_protection(char)
  ends_word = quoting.is_break(char) and not (char == ' ' and quoting.is_break(suffix))
  is_remover = session.options.suffix_removers.char_list().has(char)
    and (is_divider or (ends_word and not piece.has_tail()))

  writer.is_finished_as(quoting, piece, next.trimmed, text, candidate.is_literal)
    and if char == suffix {
      next.typed == finished
    } else {
      is_typed_into(if is_remover { next.trimmed } else { finished }, char, next.typed)
    }
}

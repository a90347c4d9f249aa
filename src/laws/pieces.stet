// Which word and piece Tab completes, and what becomes of the head and tail around it. The other
// laws take `piece_for` and a menu's piece as given.

part of sessions

// The other laws say that the rest of the line is left alone, and take `Session.word`'s answer for
// what the rest is. This says that it loses none of the line, and finds the word's real extent.
fn the_word_has_its_real_extent(session: Session, line: Line) -> ProofOnly<Bool> {
  claim result

  word = session.word(line)
  proof_only(
    word.lead + word.raw + word.rest == line.before + line.after
      and word.lead.size <= line.before.size
      and word.is_whole(session.quoting)
      and words.is_word_end(session.quoting, line, line.after.size - word.rest.size)
  )
}

// With no dividers, the piece is the whole word, so every law about one is about the other.
fn without_dividers_the_piece_is_the_word(session: Session, line: Line, key: Key) -> Bool {
  claim result

  dividers = session.options.dividers.char_list()
  if not dividers.all(char => session.quoting.needs_protection(char)) { return true }

  word = session.word(line)
  piece = piece_for(session, line, key)
  piece.lead == word.lead
    and piece.raw == word.raw
    and piece.rest == word.rest
    and piece.reading == word.reading
    and not piece.has_tail()
}

// However long the cycling goes on, a menu writes over the piece that its matches were found for.
fn a_menu_keeps_its_piece(edit session: Session, line: Line, key: Key) -> ProofOnly<Bool> {
  claim result

  spec was = session.phase
  piece = piece_for(session, line, key)
  reply = handle(edit session, line, key)
  :choosing(choice) = session.phase else return proof_only(true)
  if reply.outcome is :listed { return proof_only(identical(choice.piece, piece)) }
  proof_only(was is :choosing(earlier) and identical(choice.piece, earlier.piece))
}

// Extending or finishing leaves the head and tail as I typed them, and they read as they did.
// That's still so once any suffix is removed.
fn a_press_keeps_head_and_tail(edit session: Session, line: Line, key: Key) -> ProofOnly<Bool> {
  claim result

  piece = piece_for(session, line, key)
  reply = handle(edit session, line, key)
  if reply.outcome is not :extended | :finished { return proof_only(true) }

  trimmed = session.remove_suffix(copy reply.line)
  proof_only(
    surroundings.are_kept(session.quoting, piece, reply.line)
      and surroundings.are_kept(session.quoting, piece, trimmed.line)
  )
}

// The same goes for cycling.
fn cycling_keeps_head_and_tail(edit session: Session, key: Key) -> ProofOnly<Bool> {
  claim result

  :choosing(choice) = session.phase else return proof_only(true)
  spec piece = choice.piece
  reply = handle(edit session, session.line, key)
  proof_only(surroundings.are_kept(session.quoting, piece, reply.line))
}

// And for accepting a selection.
fn accepting_keeps_head_and_tail(edit session: Session) -> ProofOnly<Bool> {
  claim result

  :choosing(choice) = session.phase else return proof_only(true)
  spec piece = choice.piece
  reply = session.accept(session.line)
  if reply.outcome is not :finished { return proof_only(true) }

  trimmed = session.remove_suffix(copy reply.line)
  proof_only(
    surroundings.are_kept(session.quoting, piece, reply.line)
      and surroundings.are_kept(session.quoting, piece, trimmed.line)
  )
}

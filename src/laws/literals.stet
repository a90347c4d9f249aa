// A literal candidate goes in with every special character protected, whatever the conventions let
// expand and however it gets into the line.

part of sessions

// That holds for a lone match, with or without its suffix, and for what literal matches share.
fn literal_matches_expose_nothing(edit session: Session, line: Line, key: Key) -> ProofOnly<Bool> {
  claim result

  piece = piece_for(session, line, key)
  spec found = matches_for(session, piece, key)
  reply = handle(edit session, line, key)
  if reply.outcome is not :finished | :extended { return proof_only(true) }

  // The caret is then short of the piece's end, and extending.stet covers all of it.
  if reply.outcome is :extended and piece.back_size > 0 { return proof_only(true) }

  spec is_literal = found.all(candidate => candidate.is_literal)

  trimmed = session.remove_suffix(copy reply.line)
  proof_only(
    not is_literal
      or (has_protected_piece(session, piece, reply.line)
        and has_protected_piece(session, piece, trimmed.line))
  )
}

// It holds while a literal candidate is selected.
fn a_literal_selection_exposes_nothing(edit session: Session, key: Key) -> ProofOnly<Bool> {
  claim result

  :choosing(choice) = session.phase else return proof_only(true)
  spec piece = choice.piece
  reply = handle(edit session, session.line, key)
  menu = reply.menu else return proof_only(false)
  selection = menu.selection() else return proof_only(false)
  proof_only(
    not selection.is_literal
      or protection.exposes_nothing(session.quoting, piece, reply.line.before)
  )
}

// And it holds once that's accepted or its suffix is typed, and once the suffix is removed.
fn an_accepted_literal_exposes_nothing(edit session: Session, call: Call) -> ProofOnly<Bool> {
  claim result

  :choosing(choice) = session.phase else return proof_only(true)
  if choice.menu.selection()?.is_literal != true { return proof_only(true) }
  spec piece = choice.piece
  reply = make(edit session, session.line, call)
  if reply.outcome is not :finished { return proof_only(true) }

  trimmed = session.remove_suffix(copy reply.line)
  proof_only(
    has_protected_piece(session, piece, reply.line)
      and has_protected_piece(session, piece, trimmed.line)
  )
}

// Whether nothing is exposed in the piece that ends at the caret. The caret may have stepped over
// the tail's first divider, which Tab didn't write.
spec fn has_protected_piece(session: Session, piece: Piece, line: Line) -> Bool {
  has_stepped = piece.has_tail() and line.after.size < piece.rest.size
  end = line.before.size - if has_stepped { piece.divider_size() } else { 0 }
  end >= 0 and protection.exposes_nothing(session.quoting, piece, line.before[..end])
}

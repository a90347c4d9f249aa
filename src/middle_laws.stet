// What extending does to a piece that the caret splits. The laws on finishing, the menu
// and suffixes cover such a piece like any other.

part of sessions

// Once the front is extended, the next press isn't refused, and finds every match again.
fn extending_a_front_keeps_every_match(
  edit session: Session,
  line: Line,
  key: Key,
) -> ProofOnly<Bool> {
  claim result

  piece = piece_for(session, line, key)
  spec found =
    matching.distinct_matches(session.options.case, piece.front(), piece.back(), offered(key))
  reply = handle(edit session, line, key)
  if reply.outcome is not :extended or piece.back_size == 0 { return proof_only(true) }

  next = piece_for(session, reply.line, key)
  is_refused = unread.is_refused(session.quoting, session.word(reply.line))
  proof_only(
    searches.is_front_extended(session.quoting, piece, found, reply.line)
      and not is_refused
      and searches.still_match(session.options.case, found, piece, next)
  )
}

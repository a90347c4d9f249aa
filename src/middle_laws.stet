// When the caret splits a piece, and what extending its front does. The laws on finishing, the menu
// and suffixes cover such a piece like any other.

part of sessions

// The piece is the longest whose whole text some candidate starts with. Only if there's none is it
// split at the caret, and it's then the longest whose front and back some candidate has.
fn a_whole_piece_comes_first(session: Session, line: Line, key: Key) -> ProofOnly<Bool> {
  claim result

  word = session.word(line)
  is_unread = unread.coverage(session.quoting, word.lead, word.raw)
  spec case = session.options.case
  spec division =
    Division.of(session.quoting, session.options.dividers.char_list(), line, word, is_unread)
  whole = searches.search(session.quoting, session.options, line, word, offered(key), false).piece
  piece = piece_for(session, line, key)
  proof_only(
    whole.back_size == 0
      and division.has_piece(whole, case, offered(key))
      and if matching.has_match(case, whole.front(), whole.back(), offered(key)) {
        identical(piece, whole)
      } else {
        division.has_piece(piece, case, offered(key))
          and head_of(session, piece).size + piece.front().size == word.front_size
      }
  )
}

// Once the front is extended, the next press isn't refused, and finds every match again.
fn extending_a_front_keeps_every_match(
  edit session: Session,
  line: Line,
  key: Key,
) -> ProofOnly<Bool> {
  claim result

  piece = piece_for(session, line, key)
  spec found =
    matching.distinct_matches(session.options.case, piece.front(), piece.back(), offered(key))
  reply = handle(edit session, line, key)
  if reply.outcome is not :extended or piece.back_size == 0 { return proof_only(true) }

  next = piece_for(session, reply.line, key)
  is_refused = unread.is_refused(session.quoting, session.word(reply.line))
  proof_only(
    searches.is_front_extended(session.quoting, piece, found, reply.line)
      and not is_refused
      and searches.still_match(session.options.case, found, piece, next)
  )
}

// What Tab inserts when several candidates match.

part of sessions

// Extending makes the piece longer, changes nothing else, and rules out no candidate that matched.
// The next law covers a piece with a back.
fn extending_keeps_every_match(edit session: Session, line: Line, key: Key) -> ProofOnly<Bool> {
  claim result

  piece = piece_for(session, line, key)
  reply = handle(edit session, line, key)
  if reply.outcome is not :extended or piece.back_size > 0 { return proof_only(true) }

  spec case = session.options.case
  spec found = matches_for(session, piece, key)
  spec is_literal = found.all(candidate => candidate.is_literal)
  spec longer = inserted(session, piece, reply.line)
  shared = shared_prefix_for(session, piece, key)

  // Naming what was inserted keeps the search short.
  prove found.size > 1
  prove writer.is_rewritten_as(session.quoting, piece, reply.line, shared, is_literal)
    and longer == shared
  read_back = session.word(reply.line).reading.text
  proof_only(
    longer.size > piece.reading.text.size
      and (piece.has_tail() or read_back == head_of(session, piece) + longer)
      and writer.is_rewritten_as(session.quoting, piece, reply.line, longer, is_literal)
      and every candidate in offered(key) {
        if matching.fits(case, candidate.text.char_list(), piece.front(), piece.back()) {
          matching.starts_with(case, candidate.text.char_list(), longer)
        }
      }
  )
}

// Once the front is extended, the next press isn't refused, and finds every match again.
fn extending_a_front_keeps_every_match(
  edit session: Session,
  line: Line,
  key: Key,
) -> ProofOnly<Bool> {
  claim result

  piece = piece_for(session, line, key)
  spec found = matches_for(session, piece, key)
  reply = handle(edit session, line, key)
  if reply.outcome is not :extended or piece.back_size == 0 { return proof_only(true) }

  next = piece_for(session, reply.line, key)
  is_refused = unread.is_refused(session.quoting, session.word(reply.line))
  proof_only(
    searches.is_front_extended(session.quoting, piece, found, reply.line)
      and not is_refused
      and searches.still_match(session.options.case, found, piece, next)
  )
}

// If several matches share more than was typed, Tab inserts all of it, as the first one spells it.
// With a back, it may have to stop short.
fn the_whole_shared_prefix_goes_in(
  edit session: Session,
  line: Line,
  key: Key,
  size: Size,
) -> ProofOnly<Bool> {
  claim result

  if open_menu(session, line) is not none { return proof_only(true) }
  if unread.is_refused(session.quoting, session.word(line)) { return proof_only(true) }
  spec case = session.options.case
  piece = piece_for(session, line, key)
  if piece.back_size > 0 { return proof_only(true) }
  typed = piece.front()
  spec found = matches_for(session, piece, key)
  reply = handle(edit session, line, key)
  spec read_back = inserted(session, piece, reply.line)
  prove (reply.outcome is :extended | :ambiguous | :listed) == (found.size > 1)
  if reply.outcome is not :extended | :ambiguous | :listed { return proof_only(found.size <= 1) }

  // The press made this same call, and naming its answer keeps the search short.
  shared = shared_prefix_for(session, piece, key)
  prove (reply.outcome is :extended) == (shared.size > typed.size)
  prove reply.outcome is not :extended or read_back == shared
  proof_only(
    if found.size > 1 and matching.is_whole_shared_size(case, found, piece.back_size, size) {
      (reply.outcome is :extended) == (size > typed.size)
        and (reply.outcome is not :extended or read_back == found[0].text.char_list()[..size])
    } else {
      true
    }
  )
}

// A candidate reads back as itself however it gets into the line, and is written in the person's
// style. These cover a piece that the caret splits like any other.

part of sessions

// A piece that Tab finishes reads back as a candidate that matched it, followed by its suffix.
fn finished_word_reads_back(edit session: Session, line: Line, key: Key) -> ProofOnly<Bool> {
  claim result

  piece = piece_for(session, line, key)
  reply = handle(edit session, line, key)
  if reply.outcome is not :finished { return proof_only(true) }

  spec found = matches_for(session, piece, key)
  over = filled_for_first_match(session, piece, key) else return proof_only(false)
  proof_only(
    found.size == 1
      and offered(key).has(found[0])
      and matching.fits(
        session.options.case,
        found[0].text.char_list(),
        piece.front(),
        piece.back(),
      )
      and suffixes.is_finished_with(session.quoting, over, reply.line, found[0])
  )
}

// While cycling, the piece at the caret reads back as the menu's selection.
fn selection_reads_back(edit session: Session, line: Line, key: Key) -> ProofOnly<Bool> {
  claim result

  reply = handle(edit session, line, key)
  if reply.outcome is not :selected { return proof_only(true) }

  :choosing(choice) = session.phase else return proof_only(false)
  menu = reply.menu else return proof_only(false)
  selection = menu.selection() else return proof_only(false)
  text = selection.text.char_list()
  spec piece = choice.piece
  over = filled(session.quoting, choice.piece, selection)
  read_back = session.word(reply.line).reading.text
  proof_only(
    (piece.has_tail() or read_back == head_of(session, piece) + text)
      and writer.is_finished_as(session.quoting, over, reply.line, text, selection.is_literal)
  )
}

// An accepted selection reads back too, both with its suffix and once that's removed.
fn accepted_word_reads_back(edit session: Session) -> ProofOnly<Bool> {
  claim result

  :choosing(choice) = session.phase else return proof_only(true)
  selection = choice.menu.selection() else return proof_only(true)
  text = selection.text.char_list()
  spec candidate = selection
  piece = filled(session.quoting, choice.piece, selection)
  accepted = session.accept(session.line)
  trimmed = session.remove_suffix(copy accepted.line)
  proof_only(
    suffixes.is_finished_with(session.quoting, piece, accepted.line, candidate)
      and (trimmed.line == accepted.line
        or writer.is_finished_as(session.quoting, piece, trimmed.line, text, candidate.is_literal))
  )
}

// A piece that ended in a quote ends in the same kind after any press that rewrites it, and one
// that ended outside quotes stays out of them unless an escape won't do. The laws above
// say more about the style, by `writer.is_written_as`.
fn a_press_keeps_the_quote(edit session: Session, line: Line, key: Key) -> ProofOnly<Bool> {
  claim result

  reply = handle(edit session, line, key)
  if reply.outcome is not :extended | :selected { return proof_only(true) }

  piece = if session.phase is :choosing(choice) and choice.menu.selection() is some(selection) {
    filled(session.quoting, choice.piece, selection)
  } else {
    piece_for(session, line, key)
  }

  // `middles.extend` has the claim for this, since the caret isn't at the piece's end.
  if reply.outcome is :extended and piece.back_size > 0 { return proof_only(true) }

  spec text = inserted(session, piece, reply.line)

  // Naming what was inserted keeps the search short.
  prove if reply.outcome is :selected {
    reply.menu is some(menu)
      and menu.selection() is some(selection)
      and writer.is_written_as(
        session.quoting,
        piece,
        reply.line.before,
        selection.text.char_list(),
        selection.is_literal,
      )
      and text == selection.text.char_list()
  }

  spec found = matches_for(session, piece, key)
  prove if reply.outcome is :extended { found.size > 1 }
  if reply.outcome is :extended {
    shared = shared_prefix_for(session, piece, key)
    prove styles.keeps_style(session.quoting, piece, reply.line.before, shared) and text == shared
  }

  prove styles.keeps_style(session.quoting, piece, reply.line.before, text)

  spec began = styles.ending_quote(piece.reading.mode)
  spec mode = reader.parse(session.quoting, reply.line.before).mode
  proof_only(
    styles.keeps_style(session.quoting, piece, reply.line.before, text)
      and if began is none {
        mode.open_quote() is none or styles.needs_new_quote(session.quoting, piece, text)
      } else {
        styles.ending_quote(mode) == began
      }
  )
}

// Which press does what. Most other laws start from an outcome, so without these a session that
// never completed anything would keep them all.

part of sessions

// With the menu closed, Tab refuses just the words that `unread` says to. For any other, the
// matches decide what it does, and a menu holds exactly those.
fn the_matches_decide_a_press(edit session: Session, line: Line, key: Key) -> ProofOnly<Bool> {
  claim result

  if key is :arrow(_, _) or open_menu(session, line) is not none { return proof_only(true) }
  is_second_press = line == session.line and session.phase is :ready_to_list
  piece = piece_for(session, line, key)
  spec found = matches_for(session, piece, key)
  reply = handle(edit session, line, key)
  if unread.is_refused(session.quoting, session.word(line)) {
    return proof_only(reply.outcome is :refused and reply.line == line and reply.menu is none)
  }

  prove (reply.outcome is :no_match) == (found.size == 0)
  prove (reply.outcome is :finished) == (found.size == 1)

  over = filled_for_first_match(session, piece, key) else piece
  prove if reply.outcome is :finished {
    suffixes.is_finished_with(session.quoting, over, reply.line, found[0])
  }

  proof_only(
    match reply.outcome {
      :no_match => found.size == 0 and reply.line == line
      :finished => {
        found.size == 1 and suffixes.is_finished_with(session.quoting, over, reply.line, found[0])
      }
      :extended => found.size > 1
      :ambiguous => found.size > 1 and reply.line == line and not is_second_press
      :listed => {
        found.size > 1
          and reply.line == line
          and is_second_press
          and reply.menu is some(menu)
          and menu.candidates() == found
          and menu.selected is none
      }
      :selected | :canceled | :edited | :unchanged | :refused => false
    }
  )
}

// With the menu open, Tab selects the next match and Shift-Tab the one before, wrapping around.
// Neither they nor an arrow change what the menu holds.
fn an_open_menu_cycles(edit session: Session, line: Line, key: Key) -> Bool {
  claim result

  was = open_menu(session, line) else return true
  count = was.candidates().size
  reply = handle(edit session, line, key)
  menu = reply.menu else return false
  selected = menu.selected else return false
  reply.outcome is :selected and menu.candidates() == was.candidates() and match key {
    :tab(_) => selected == ((was.selected else -1) + 1) % count
    :back_tab(_) => selected == ((was.selected else 0) + count - 1) % count
    :arrow(_, _) => true
  }
}

// Accepting finishes a selection, and otherwise cancels. With no menu, these keys do nothing.
fn the_menu_decides_its_own_keys(edit session: Session, line: Line, call: Call) -> Bool {
  claim result

  menu = open_menu(session, line)
  outcome = make(edit session, line, call).outcome
  match (call, menu) {
    (:accept | :cancel | :key(:arrow(_, _)), none) => outcome is :unchanged
    (:accept, some(open)) if open.selected is not none => outcome is :finished
    (:accept | :cancel, some(_)) => outcome is :canceled
    else => true
  }
}

// A call's outcome says what the next call will find. So a press only counts as the second if it
// follows one that extended the word or found it ambiguous.
fn the_outcome_says_what_is_remembered(
  edit session: Session,
  line: Line,
  call: Call,
) -> ProofOnly<Bool> {
  claim result

  spec was = session
  reply = make(edit session, line, call)
  is_menu_key = call is :accept | :cancel | :key(:arrow(_, _))
  proof_only(
    session.line == reply.line
      and identical(session, Session { ..was, line: session.line, phase: session.phase })
      and identical(reply.menu, open_menu(session, reply.line))
      and (reply.outcome is not :unchanged or reply.line == line)
      and match reply.outcome {
        :extended | :ambiguous => session.phase is :ready_to_list
        :listed | :selected => session.phase is :choosing(_)
        :finished if call is not :typed(_) => session.phase is :idle | :after_suffix(_)
        :unchanged if is_menu_key and line == was.line => identical(session.phase, was.phase)
        :no_match | :refused | :finished | :canceled | :edited | :unchanged =>
          session.phase is :idle
      }
  )
}

// However long the cycling goes on, canceling gives back the line from before the menu opened.
fn canceling_restores_the_line(
  edit session: Session,
  line: Line,
  opener: Key,
  keys: [Key],
) -> Bool {
  claim result

  var reply = handle(edit session, line, opener)
  if reply.outcome is not :listed { return true }
  for key in keys {
    invariant session.line == reply.line
      and session.phase is :choosing(choice)
      and choice.origin == line

    reply = handle(edit session, reply.line, key)
  }

  canceled = session.cancel(reply.line)
  canceled.line == line and canceled.menu is none
}

// Whatever calls came before, no press changes the line if its word starts in an unread part. That
// covers cycling too, since a menu only opens outside one, and a selection starts where its word
// did.
fn a_word_in_an_unread_part_is_left_alone(
  quoting: Quoting,
  options: Options,
  history: [(Line, Call)],
  line: Line,
  key: Key,
) -> Bool {
  claim result

  var session = Session(quoting, options)
  for (given, call) in history {
    invariant identical(session.quoting, quoting) and has_no_menu_in_part(session)

    _ = make(edit session, given, call)
  }

  if not unread.ends_in_part(quoting, session.word(line).lead) { return true }
  proof if session.phase is :choosing(choice) and line == session.line {
    words.has_one_start(
      quoting,
      line.before,
      session.word(line).lead,
      session.word(choice.origin).lead,
    )
  }

  reply = handle(edit session, line, key)
  reply.line == line and reply.menu is none
}

spec fn has_no_menu_in_part(session: Session) -> Bool {
  :choosing(choice) = session.phase else return true
  lead = session.word(choice.origin).lead
  not unread.ends_in_part(session.quoting, lead)
    and words.is_lead_of(session.quoting, lead, choice.piece.lead)
    and words.is_lead_of(session.quoting, lead, session.line.before)
}

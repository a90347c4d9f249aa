// Decides what each key does, from what the keys before it did. laws/helpers.stet lists what's
// proved about that.

part laws/helpers
part laws/extending, laws/literals, laws/pieces, laws/presses, laws/typing, laws/writing

import ./conventions { Quoting }
import ./expansion_steps
import ./lines { Line }
import ./matching { Candidate, Case }
import ./menus { Direction, Menu }
import ./pieces { Piece }
import ./protection
import ./reader
import ./searches { Found }
import ./spellings
import ./styles
import ./suffixes { Suffix }
import ./surroundings
import ./unread
import ./words { Word }
import ./writer

pub data Options {
  case: Case = :sensitive,
  // Typing one of these right after a finished match removes its suffix, provided that it also ends
  // a word or is a divider. Before a tail, only a divider does. The default leaves out < and >,
  // since "echo 2 >" and "echo 2>" differ in a shell.
  suffix_removers: Text = " \t\n;&|),",
  // These divide a word into pieces that are completed one at a time, as "=:,/" would. A break, a
  // quote mark, an escape or a special character is ignored here.
  dividers: Text = "",
}

// What a call did.
pub type Outcome =
  | no_match
  // There are several matches, and they have nothing more in common.
  | ambiguous
  // What the matches share was inserted.
  | extended
  // The menu opened, with nothing selected.
  | listed
  // The menu's selection moved, and is now in the line.
  | selected
  // A match was inserted for good.
  | finished
  // The menu closed, and the line is as it was before it opened.
  | canceled
  // A character was typed, or a suffix was removed.
  | edited
  // Nothing was done to the line, so the key can have its usual meaning.
  | unchanged
  // The word is in an unread part of a shell's line, such as a comment, so it was left alone.
  | refused

// What to show after a key. `menu` is none if it's closed.
pub data Reply { line: Line, menu: Menu?, outcome: Outcome }

// The state of completion in one input field. The caller owns the line, and passes it to each call.
// If it isn't the one that was last returned, the session starts afresh, so as not to undo an edit.
pub type Session { quoting: Quoting, options: Options, line: Line, phase: Phase = :idle }
  claim if @phase is :choosing(choice) { choice.piece.is_sound(@quoting) }

type Phase = idle | ready_to_list | choosing(Choice) | after_suffix(Suffix)

// `origin` is the line from before the menu opened. Each selection is written over its `piece`, so
// that one candidate's quotes don't carry over to the next.
data Choice { origin: Line, piece: Piece, menu: Menu }

pub fn Session.new(take quoting: Quoting, take options: Options = Options {}) -> Session {
  Session { quoting, options, line: Line.around_caret("") }
}

// Returns the word at the caret.
pub fn Session.word(self, line: Line) -> Word { Word.at_caret(line, @quoting) }

// Returns that word's unquoted text up to any divider after the caret. A name that's completed in
// the middle doesn't start with this, so find candidates by `Word.text_before_caret`.
pub fn Session.text_without_tail(self, line: Line) -> Text {
  dividers = @options.dividers.char_list()
  Text.from_chars(pieces.text_without_tail(@quoting, dividers, line, @word(line)))
}

// Handles Tab. A lone match is finished at once. With several, the first press inserts what they
// share, the second opens the menu, and later ones cycle through it. If no candidate starts with
// the word, it looks for those that start with what's before the caret and end with what's after
// it.
//
// `candidates` may include ones that don't match. They aren't used while the menu is open.
pub fn Session.tab(edit self, line: Line, candidates: [Candidate]) -> Reply {
  @press(line, candidates, true)
}

// Handles Shift-Tab, which is like Tab but cycles backward.
pub fn Session.back_tab(edit self, line: Line, candidates: [Candidate]) -> Reply {
  @press(line, candidates, false)
}

// Handles an arrow key in a menu that's drawn `width` cells wide.
pub fn Session.move(edit self, line: Line, direction: Direction, width: Size) -> Reply {
  @follow(line)
  if edit @phase is :choosing(choice) {
    choice.menu.move(direction, width)
    @line = choice.line(@quoting)
    return @reply(:selected)
  }

  @reply(:unchanged)
}

// Closes the menu, and finishes its selection if it has one.
pub fn Session.accept(edit self, line: Line) -> Reply {
  @follow(line)
  :choosing(choice) = @phase else return @reply(:unchanged)
  candidate = choice.menu.selection() else return @cancel(line)
  @finish(choice.piece, candidate)
  @reply(:finished)
}

// Closes the menu, and restores the line and caret from before it opened.
pub fn Session.cancel(edit self, line: Line) -> Reply {
  @follow(line)
  :choosing(choice) = @phase else return @reply(:unchanged)
  @settle(choice.origin, :canceled)
}

// Handles a typed character. It closes the menu, keeping any selection, and inserts the character.
// Right after a suffix, the same character isn't repeated, and one of `suffix_removers` replaces
// it.
pub fn Session.type_char(edit self, take line: Line, char: Char) -> Reply {
  @follow(line)
  if @phase is :choosing(choice)
      and choice.menu.selection()?.suffix == char
      and suffixes.is_allowed(@quoting, choice.piece, char) {
    // The person typed this suffix, so the next key mustn't remove it.
    accepted = @accept(line)
    return @settle(accepted.line, :finished)
  }

  var edited = line
  if @phase is :after_suffix(suffix) {
    if char == suffix.char { return @settle(edited, :edited) }
    if suffix.gives_way_to(char, @quoting, @options.suffix_removers, @options.dividers) {
      edited = suffix.without
    }
  }

  edited.before.push(char)
  @settle(edited, :edited)
}

// Removes a suffix that has just been added, and closes that word's quote. If there's no such
// suffix, it's the same as `reset`. Call it on Enter.
pub fn Session.remove_suffix(edit self, take line: Line) -> Reply {
  @follow(line)
  :after_suffix(suffix) = @phase else return @reset(line)
  @settle(suffix.without, :edited)
}

// Closes the menu and keeps the line as it is. Call it after any other key, and for a new prompt.
pub fn Session.reset(edit self, take line: Line) -> Reply { @settle(line, :unchanged) }

fn Session.settle(edit self, take line: Line, outcome: Outcome) -> Reply {
  @line = line
  @phase = :idle
  @reply(outcome)
}

fn Session.follow(edit self, line: Line) {
  if line != @line { _ = @reset(line) }
}

fn Session.reply(self, outcome: Outcome) -> Reply {
  Reply { line: @line, menu: if @phase is :choosing(choice) { choice.menu } else { none }, outcome }
}

fn Session.press(edit self, line: Line, candidates: [Candidate], is_forward: Bool) -> Reply {
  @follow(line)
  if edit @phase is :choosing(choice) {
    choice.menu.cycle(is_forward)
    @line = choice.line(@quoting)
    return @reply(:selected)
  }

  outcome = @complete(candidates)
  @reply(outcome)
}

// Handles a press while the menu is closed. The laws start from its claims, so that each needn't
// find the piece again.
fn Session.complete(edit self, candidates: [Candidate]) -> Outcome {
  spec word_before = (old self).word(old @line)
  spec was = searches.find(old @quoting, old @options, old @line, word_before, candidates).piece
  spec found = matching.distinct_matches(old @options.case, was.front(), was.back(), candidates)

  // The word and its matches decide the outcome, and that says what has changed.
  claim (result is :refused) == unread.is_refused(@quoting, word_before)
  claim suits_match_count(result, found.size)
  claim @agrees_with(result, old @line, was)
  claim if @phase is :choosing(choice) { choice.piece.is_in(@quoting, @word(@line)) }

  // A lone match is finished.
  claim if result is :finished and found.first() is some(only) {
    @has_finished(was, filled(@quoting, was, only), only)
  }

  // Several extend a piece with no back by all that they share.
  claim if result is not :refused and found.size > 1 and was.back_size == 0 {
    matched = matching.matches(@options.case, was.front(), was.back(), candidates)
    @has_extended_if_longer(result, was, found, matching.shared_prefix(@options.case, matched))
  }

  // They only extend a front if the next press finds them all again.
  claim if result is :extended and was.back_size > 0 {
    longer = Word.at_caret(@line, @quoting)
    next = searches.find(@quoting, @options, @line, longer, candidates).piece
    searches.is_front_extended(@quoting, was, found, @line)
      and not unread.is_refused(@quoting, longer)
      and searches.still_match(@options.case, found, was, next)
  }

  word = @word(@line)
  if unread.is_refused(@quoting, word) {
    @phase = :idle
    return :refused
  }

  Found { piece, matches } = searches.find(@quoting, @options, @line, word, candidates)
  prove identical(piece, was) and identical(matches, found)
  if matches.is_empty() {
    @phase = :idle
    return :no_match
  }

  if matches.size == 1 {
    @finish(piece, matches[0])
    return :finished
  }

  if searches.extension(@quoting, @options, piece, matches, candidates) is some(line) {
    @line = line
    @phase = :ready_to_list
    return :extended
  }

  if @phase is :ready_to_list {
    @phase = :choosing(Choice { origin: @line, piece, menu: Menu(matches) })
    return :listed
  }

  @phase = :ready_to_list
  :ambiguous
}

fn Session.finish(edit self, piece: Piece, candidate: Candidate) {
  proved require piece.is_sound(@quoting)

  filled = expansion_steps.fill(@quoting, piece, candidate.text.char_list(), candidate.is_literal)
  finished = suffixes.finish(@quoting, filled, candidate)
  @line = finished.line
  @phase = if finished.suffix is some(suffix) { :after_suffix(suffix) } else { :idle }
}

// Returns the line with the menu's selection in it.
fn Choice.line(self, quoting: Quoting) -> Line {
  proved require @piece.is_sound(quoting)
  claim if @menu.selection() is some(selection) {
    spellings.spells(quoting, @piece.lead, result.before, selection.text.char_list())
  }

  candidate = @menu.selection() else return @origin
  text = candidate.text.char_list()
  filled = expansion_steps.fill(quoting, @piece, text, candidate.is_literal)
  writer.finish(quoting, filled, text, candidate.is_literal)
}

// Whether a press with the menu closed can have this outcome when `count` candidates match.
spec fn suits_match_count(outcome: Outcome, count: Int) -> Bool {
  match outcome {
    :refused => true
    :no_match => count == 0
    :finished => count == 1
    :extended | :ambiguous | :listed => count > 1
    :selected | :canceled | :edited | :unchanged => false
  }
}

// Whether the line and the phase go with the outcome of a press on `piece`, in the line `earlier`.
spec fn Session.agrees_with(self, outcome: Outcome, earlier: Line, piece: Piece) -> Bool {
  has_right_line = if outcome is :extended | :finished {
    surroundings.are_kept(@quoting, piece, @line)
  } else {
    identical(@line, earlier)
  }

  has_right_line and match @phase {
    :after_suffix(_) => outcome is :finished
    :choosing(choice) => {
      outcome is :listed and identical(choice.piece, piece) and identical(choice.origin, @line)
    }
    :idle | :ready_to_list => outcome is not :listed
  }
}

// Whether the line has the candidate in the piece's place, with any suffix and once that's removed.
// `over` is what `filled` makes of the piece.
spec fn Session.has_finished(self, piece: Piece, over: Piece, candidate: Candidate) -> Bool {
  text = candidate.text.char_list()
  suffixes.is_finished_with(@quoting, over, @line, candidate)
    and (not candidate.is_literal or has_protected_piece(self, piece, @line))
    and (@phase is :after_suffix(_))
      == suffixes.adds_suffix(@quoting, piece, text, candidate.suffix)
    and if @phase is :after_suffix(suffix) {
      candidate.suffix == suffix.char
        and suffix.is_before_tail == piece.has_tail()
        and surroundings.are_kept(@quoting, piece, suffix.without)
        and writer.is_finished_as(@quoting, over, suffix.without, text, candidate.is_literal)
        and (not candidate.is_literal or has_protected_piece(self, piece, suffix.without))
    } else {
      true
    }
}

// Whether the piece was extended to `shared` just if that's longer.
spec fn Session.has_extended_if_longer(
  self,
  outcome: Outcome,
  piece: Piece,
  matches: [Candidate],
  shared: [Char],
) -> Bool {
  is_literal = matches.all(candidate => candidate.is_literal)
  (outcome is :extended) == (shared.size > piece.reading.text.size)
    and (outcome is not :extended
      or writer.is_rewritten_as(@quoting, piece, @line, shared, is_literal))
}

// Corrects what was typed ahead of an expansion. The writer keeps what was typed as far as the
// first character that has to change, and quotes all that follows. So those characters are changed
// where they stand first, and an expansion that comes after them can stay.

import ./conventions { Quoting }
import ./expansions { Expansion }
import ./pieces { Piece }
import ./reader { Mode, Reading, parse }
import ./writer

// Returns as much of the piece as may stay, with its case corrected and its syntax protected up to
// its last expansion. It's none if that changes nothing.
pub fn apply(quoting: Quoting, piece: Piece, text: [Char]) -> Piece? {
  proved require piece.is_sound(quoting)
  claim if result is some(corrected) { corrected.is_sound(quoting) }

  typed = piece.raw[..min(piece.raw.size, piece.keepable_size)]
  if not typed.any(char => quoting.is_expanded(char)) { return none }

  is_needed = find_needed(quoting, piece.start_mode, typed, text)
  last = try last_needed(typed, is_needed)

  var reading = Reading { mode: piece.start_mode }
  var chars = copy piece.lead, added_mark: Char? = none
  for index, char in typed {
    mode = reading.mode
    effect = reading.advance(quoting, char)
    if index < last
        and expansions.is_exposed(quoting, mode, char)
        and not is_needed[index]
        and not quoting.is_joined(char) {
      added_mark = protect(quoting, edit chars, mode, added_mark, char)
      continue
    }

    if added_mark == char {
      // Two marks in a row would read as one, so Tab's quote runs on into the person's.
      _ = chars.pop()
    } else if index <= last
        and effect is :add | :add_after(_)
        and text.get(reading.text.size - 1) is some(wanted)
        and expansions.is_plain(quoting, mode.open_quote(), char)
        and expansions.is_plain(quoting, mode.open_quote(), wanted) {
      chars.push(wanted)
    } else {
      chars.push(char)
    }

    added_mark = none
  }

  raw = chars[piece.lead.size..]
  if raw == typed { none } else { piece.retyped(quoting, raw) }
}

// Adds a character that was exposed in `mode`. With no escape character, that takes a quote, and it
// returns the mark that closes it. `added_mark` is the one that `chars` end with, if Tab added it.
fn protect(
  quoting: Quoting,
  edit chars: List<Char>,
  mode: Mode,
  added_mark: Char?,
  char: Char,
) -> Char? {
  if quoting.escape is not none {
    writer.add_char(quoting, edit chars, mode.open_quote(), char)
    return none
  }

  mark = quoting.default_quote() else panic("conventions with no escape character have a quote")
  if added_mark == mark or mode == :after_quote(mark) { _ = chars.pop() } else { chars.push(mark) }
  chars += [char, mark]
  mark
}

// Nothing is corrected for the sake of a backquote, since a name that's completed after one could
// run.
fn last_needed(typed: [Char], is_needed: [Bool]) -> Int? {
  for index, char in reverse typed {
    if is_needed[index] and char != '`' { return index }
  }

  none
}

// Returns which of the typed characters have to stay for an expansion to keep its meaning. That
// leaves out an expansion which has to be quoted anyway.
fn find_needed(quoting: Quoting, start_mode: Mode, typed: [Char], text: [Char]) -> List<Bool> {
  claim result.size == typed.size

  var is_needed = List.filled(typed.size, false)
  var reading = Reading { mode: start_mode }, expansion = Expansion {}

  // Where the latest expansion began, and whether its case has been corrected since.
  var start = 0, is_corrected = false
  for index, char in typed {
    mode = reading.mode
    if expansions.is_exposed(quoting, mode, char) and not expansion.is_unfinished() {
      start = index
      is_corrected = false
    }

    // Nobody spelled $A if "$a"b is completed as $Ab.
    cuts_name = expansion.is_cut_off_from(mode, char)
    if expansion.is_spoiled_by(quoting, mode, char) or (cuts_name and is_corrected) {
      for earlier in start..index { is_needed[earlier] = false }
      expansion = Expansion {}
    } else {
      is_needed[index] = cuts_name or expansion.depends_on(quoting, mode, char)
      expansion = expansion.after(quoting, mode, char)
    }

    if reading.advance(quoting, char) is :add and text.get(reading.text.size - 1) != char {
      is_corrected = true
    }
  }

  is_needed
}

// Corrects what was typed ahead of an expansion. What was typed only stays as far as the first
// character that has to change, and all that follows is quoted. So those characters are changed
// where they stand first, and an expansion that comes after them can stay.

import ./conventions { Quoting }
import ./expansion_lemmas
import ./expansion_rules
import ./expansions { Expansion }
import ./pieces { Piece }
import ./protection { has_only_typed_syntax }
import ./reader { Mode, Reading, parse }
import ./spellings
import ./styles
import ./syntax

// Returns as much of the piece as may stay, with its case corrected and its syntax protected up to
// its last expansion. It's none if that changes nothing.
pub fn apply(quoting: Quoting, piece: Piece, text: [Char]) -> Piece? {
  proved require piece.is_sound(quoting)
  claim if result is some(corrected) { is_correction(quoting, piece, corrected, text) }

  typed = piece.raw[..min(piece.raw.size, piece.keepable_size)]
  if not typed.any(char => quoting.is_expanded(char)) { return none }

  is_needed = needed_by_expansions(quoting, piece, text)
  last = try last_needed(typed, is_needed)

  var reading = Reading { mode: piece.start_mode }
  var chars = copy piece.lead, added_mark: Char? = none
  spec fixed = expansion_lemmas.fixed_size(quoting, piece, text)
  for index, char in typed {
    spec was = parse(quoting, piece.lead + piece.raw[..index])
    spec now = parse(quoting, chars)

    invariant reading.mode == was.mode
      and parse(quoting, piece.lead).text.size + reading.text.size == was.text.size
    invariant is_written_for(quoting, piece, chars)
    invariant now.text.size == was.text.size and now.breaks == parse(quoting, piece.lead).breaks
    invariant is_in_step(quoting, now.mode, was.mode, added_mark)
    invariant if index <= fixed {
      chars == piece.lead + piece.raw[..index] and added_mark is none
    } else {
      (piece.lead + piece.raw[..fixed]).is_prefix_of(chars)
    }

    proof pieces.stays_in_word(quoting, piece, index)
    proof if index < fixed {
      expansion_lemmas.keepable_if_fixed(quoting, piece, text, index)
    }

    prove is_typed_at(quoting, piece, now.text.size, char)
    prove added_mark == char or protection.is_in_place(quoting, piece, chars, char)
    mode = reading.mode
    effect = reading.advance(quoting, char)
    if index < last
        and expansions.is_exposed(quoting, mode, char)
        and not is_needed[index]
        and not quoting.is_joined(char) {
      added_mark = protect(quoting, edit chars, mode, added_mark, char)
      continue
    }

    wanted = if index <= last and effect is :add | :add_after(_) {
      text.get(reading.text.size - 1)
    } else {
      none
    }

    add_typed(quoting, edit chars, mode, added_mark, char, wanted else char)
    added_mark = none
  }

  raw = chars[piece.lead.size..]
  prove piece.lead + raw == chars
  proof pieces.stays_in_word(quoting, piece, typed.size - 1)
  if raw == typed { return none }

  prove not styles.can_stay(quoting, piece, text, false)
  prove piece.raw[..fixed].is_prefix_of(raw)
  piece.stand_in(:corrected, raw, reading_of(quoting, piece, raw))
}

// Returns what `raw` would read as in the piece's place.
fn reading_of(quoting: Quoting, piece: Piece, raw: [Char]) -> Reading {
  spec head = parse(quoting, piece.lead)

  proved require piece.is_sound(quoting) and parse(quoting, piece.lead + raw).breaks == head.breaks
  claim result.mode == parse(quoting, piece.lead + raw).mode
  claim head.text + result.text == parse(quoting, piece.lead + raw).text

  var reading = Reading { mode: piece.start_mode }
  for index, char in raw {
    spec parsed = parse(quoting, piece.lead + raw[..index])

    invariant reading.mode == parsed.mode and parsed.breaks == head.breaks
    invariant head.text + reading.text == parsed.text

    proof reader.breaks_only_grow(quoting, piece.lead, raw, index + 1)
    _ = reading.advance(quoting, char)
  }

  reading
}

// Adds a character that was typed in `mode`, or `wanted` in its place if neither has a role.
// `added_mark` is the closing mark that `chars` end with, if Tab added it.
fn add_typed(
  quoting: Quoting,
  edit chars: List<Char>,
  mode: Mode,
  added_mark: Char?,
  char: Char,
  wanted: Char,
) {
  spec was = parse(quoting, old chars)
  spec step = reader.step(quoting, mode, char)

  proved require is_in_step(quoting, parse(quoting, chars).mode, mode, added_mark)
  proved require reader.step(quoting, mode, char).effect is not :end_word
  claim parse(quoting, chars).text.size == reader.applied(was.text, step.effect, char).size
  claim parse(quoting, chars).breaks == was.breaks and parse(quoting, chars).mode == step.mode
  claim if added_mark is none and wanted == char { chars == old chars + [char] }
  claim only_reopens(quoting, old chars, chars)
  claim every piece: Piece {
    if is_written_for(quoting, piece, old chars)
        and (added_mark == char or protection.is_in_place(quoting, piece, old chars, char)) {
      is_written_for(quoting, piece, chars)
    }
  }

  quote = mode.open_quote()
  if added_mark == char {
    // Two marks in a row would read as one, so Tab's quote runs on into the person's.
    _ = chars.pop()
  } else if expansions.is_plain(quoting, quote, char)
      and expansions.is_plain(quoting, quote, wanted) {
    chars.push(wanted)
  } else {
    chars.push(char)
  }
}

// Adds a character that was exposed in `mode`. With no escape character, that takes a quote, and it
// returns the mark that closes it.
fn protect(
  quoting: Quoting,
  edit chars: List<Char>,
  mode: Mode,
  added_mark: Char?,
  char: Char,
) -> Char? {
  spec was = parse(quoting, old chars)

  proved require is_in_step(quoting, parse(quoting, chars).mode, mode, added_mark)
  proved require expansions.is_exposed(quoting, mode, char) and not quoting.is_joined(char)
  claim parse(quoting, chars).text.size == was.text.size + 1
  claim parse(quoting, chars).breaks == was.breaks
  claim is_in_step(
    quoting,
    parse(quoting, chars).mode,
    reader.step(quoting, mode, char).mode,
    result,
  )
  claim only_reopens(quoting, old chars, chars)
  claim every piece: Piece {
    if is_written_for(quoting, piece, old chars)
        and is_typed_at(quoting, piece, was.text.size, char) {
      is_written_for(quoting, piece, chars)
    }
  }

  if quoting.escape is not none {
    spelling = spellings.spell(quoting, mode.open_quote(), char, false)
    proof reader.parse_at(quoting, chars, spelling, 0)
    proof if spelling.size > 1 { reader.parse_at(quoting, chars, spelling, 1) }
    proof if spelling.size > 2 { reader.parse_at(quoting, chars, spelling, 2) }
    proof if spelling.size > 3 { reader.parse_at(quoting, chars, spelling, 3) }
    chars += spelling
    return none
  }

  mark = quoting.default_quote() else panic("conventions with no escape character have a quote")
  if added_mark == mark or mode == :after_quote(mark) { _ = chars.pop() } else { chars.push(mark) }
  chars.push(char)
  chars.push(mark)
  mark
}

// Nothing is corrected for the sake of a backquote, since a name that's completed after one could
// run.
fn last_needed(typed: [Char], is_needed: [Bool]) -> Int? {
  for index, char in reverse typed {
    if is_needed[index] and char != '`' { return index }
  }

  none
}

// Returns which of the typed characters have to stay for an expansion to keep its meaning. That
// leaves out an expansion which has to be quoted anyway.
fn needed_by_expansions(quoting: Quoting, piece: Piece, text: [Char]) -> List<Bool> {
  proved require piece.is_sound(quoting)

  spec fixed = expansion_lemmas.fixed_size(quoting, piece, text)

  claim result.size == min(piece.raw.size, piece.keepable_size)
  claim has_all_exposed(quoting, piece, result, fixed)

  typed = piece.raw[..min(piece.raw.size, piece.keepable_size)]
  var is_needed = List.filled(typed.size, false)
  var reading = Reading { mode: piece.start_mode }, expansion = Expansion {}

  // Where the latest expansion began, and whether its case has been corrected since.
  var start = 0, has_new_case = false
  for index, char in typed {
    spec so_far = piece.lead + piece.raw[..index]
    spec is_idle = expansion.stage is :outside and not expansion.brackets.are_open()

    invariant reading.mode == parse(quoting, so_far).mode
    invariant parse(quoting, piece.lead).text.size + reading.text.size
      == parse(quoting, so_far).text.size
    invariant if index <= fixed {
      expansion_lemmas.is_state_after(quoting, piece, so_far, expansion) and not has_new_case
    }

    invariant if index >= fixed and index < typed.size { is_idle or fixed <= start }

    proof pieces.stays_in_word(quoting, piece, index)
    proof if index < fixed {
      expansion_lemmas.keepable_if_fixed(quoting, piece, text, index)
      expansion_lemmas.follows_state(quoting, piece, index, expansion)
    }

    mode = reading.mode
    if expansions.is_exposed(quoting, mode, char) and not expansion.is_unfinished() {
      start = index
      has_new_case = false
    }

    // Nobody spelled $A if "$a"b is completed as $Ab.
    cuts_name = expansion.is_cut_off_from(mode, char)
    if expansion.is_spoiled_by(quoting, mode, char) or (cuts_name and has_new_case) {
      for earlier in start..index { is_needed[earlier] = false }
      expansion = Expansion {}
    } else {
      is_needed[index] = cuts_name or expansion.depends_on(quoting, mode, char)
      expansion = expansion.after(quoting, mode, char)
    }

    if reading.advance(quoting, char) is :add and text.get(reading.text.size - 1) != char {
      has_new_case = true
    }
  }

  is_needed
}

// Whether `corrected` has no syntax but what was typed for the piece, and begins with all that has
// to stay.
pub spec fn is_correction(quoting: Quoting, piece: Piece, corrected: Piece, text: [Char]) -> Bool {
  chars = piece.lead + corrected.raw
  corrected.is_sound(quoting)
    and corrected.lead == piece.lead
    and corrected.back_size == 0
    and corrected.keepable_size == corrected.raw.size
    and not corrected.has_tail()
    and has_only_typed_syntax(quoting, piece, chars)
    and parse(quoting, chars).text.size == styles.keepable_text(quoting, piece).size
    and not styles.can_stay(quoting, piece, text, false)
    and piece.raw[..expansion_lemmas.fixed_size(quoting, piece, text)].is_prefix_of(corrected.raw)
}

// Whether what's written is in the mode that what's typed is in, or just after Tab's own quote.
spec fn is_in_step(quoting: Quoting, written: Mode, typed: Mode, added_mark: Char?) -> Bool {
  mark = added_mark else return written == typed
  written == :after_quote(mark) and typed is :bare and quoting.escape is none
}

// Whether `char` was typed after this much text, so that it's in place there once it's protected.
spec fn is_typed_at(quoting: Quoting, piece: Piece, text_size: Int, char: Char) -> Bool {
  any index in 0..min(piece.raw.size, piece.keepable_size) {
    piece.raw[index] == char
      and parse(quoting, piece.lead + piece.raw[..index]).text.size == text_size
  }
}

spec fn is_written_for(quoting: Quoting, piece: Piece, chars: [Char]) -> Bool {
  piece.lead.is_prefix_of(chars)
    and parse(quoting, piece.lead).mode is :bare | :quoted(_)
    and has_only_typed_syntax(quoting, piece, chars)
}

// Whether `chars` begin with all of `earlier`, apart from any closing mark at its end.
spec fn only_reopens(quoting: Quoting, earlier: [Char], chars: [Char]) -> Bool {
  earlier.is_prefix_of(chars)
    or (parse(quoting, earlier).mode is :after_quote(_)
      and earlier[..max(earlier.size - 1, 0)].is_prefix_of(chars))
}

// Whether each exposed character among the first `size` is needed.
spec fn has_all_exposed(quoting: Quoting, piece: Piece, is_needed: [Bool], size: Int) -> Bool {
  every index in 0..min(size, piece.raw.size) {
    mode = parse(quoting, piece.lead + piece.raw[..index]).mode
    not syntax.is_syntax(quoting, mode, piece.raw[index]) or is_needed.get(index) == true
  }
}

// What the writer can safely keep of a corrected piece is safe for the one that was typed.
pub proof fn safe_if_kept(quoting: Quoting, piece: Piece, corrected: Piece, size: Int) {
  spec chars = piece.lead + corrected.raw[..size]

  require corrected.lead == piece.lead and 0 <= size <= corrected.raw.size
  require has_only_typed_syntax(quoting, piece, piece.lead + corrected.raw)
  decreases size

  claim has_only_typed_syntax(quoting, piece, chars)
  claim if protection.is_protected(quoting, corrected, chars, false) {
    protection.is_protected(quoting, piece, chars, false)
  }

  claim if protection.makes_no_new_syntax(quoting, corrected, chars) {
    protection.makes_no_new_syntax(quoting, piece, chars)
  }

  typed_syntax_so_far(quoting, piece, corrected.raw, size)
  if size > 0 { safe_if_kept(quoting, piece, corrected, size - 1) }
}

proof fn typed_syntax_so_far(quoting: Quoting, piece: Piece, raw: [Char], size: Int) {
  require 0 <= size <= raw.size and has_only_typed_syntax(quoting, piece, piece.lead + raw)
  decreases raw.size - size
  claim has_only_typed_syntax(quoting, piece, piece.lead + raw[..size])

  if size < raw.size { typed_syntax_so_far(quoting, piece, raw, size + 1) }
}

pub proof fn past_the_same_names(
  quoting: Quoting,
  piece: Piece,
  corrected: Piece,
  text: [Char],
  size: Int,
) {
  require is_correction(quoting, piece, corrected, text)
    and expansion_rules.is_past_names(quoting, piece, text, size)
  claim expansion_rules.is_past_names(quoting, corrected, text, size)
  claim piece.raw[..size].is_prefix_of(corrected.raw)

  expansion_lemmas.names_alike(quoting, piece, corrected, size)
  if size > 0 { pieces.stays_in_word(quoting, corrected, size - 1) }
}

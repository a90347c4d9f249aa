// Lemmas that tie the state in expansions.stet to the definitions in syntax.stet and
// expansion_rules.stet, and say how far what was typed is sure to stay.
//
// Throughout, a `size` or an `index` counts a piece's characters as they were typed.

import ./conventions { Quoting }
import ./expansion_rules { names_in }
import ./expansions { Expansion }
import ./pieces { Piece }
import ./protection
import ./reader { parse }
import ./styles
import ./syntax { begins_expansion, ends_with_dollar, open_brackets }

// Whether `text` continues the first `size` typed characters, and none of them has to be quoted.
pub spec fn is_keepable(quoting: Quoting, piece: Piece, text: [Char], size: Int) -> Bool {
  if size < 0 or size > piece.raw.size { return false }
  typed = piece.lead + piece.raw[..size]
  names_in(quoting, piece, typed) is not :unsafe
    and parse(quoting, typed).text.is_prefix_of(parse(quoting, piece.lead).text + text)
}

pub proof fn was_keepable(quoting: Quoting, piece: Piece, text: [Char], earlier: Int, size: Int) {
  require piece.is_sound(quoting)
    and 0 <= earlier <= size
    and is_keepable(quoting, piece, text, size)
  decreases size - earlier
  claim is_keepable(quoting, piece, text, earlier)

  // Only a / ends a name, and that adds to the text.
  claim {
    was = piece.lead + piece.raw[..earlier]
    now = piece.lead + piece.raw[..size]
    has_ended =
      names_in(quoting, piece, was) is :unfinished and names_in(quoting, piece, now) is :ended
    parse(quoting, was).text.size + (if has_ended { 1 } else { 0 }) <= parse(quoting, now).text.size
  }

  if earlier < size {
    was_keepable(quoting, piece, text, earlier + 1, size)
    reader.breaks_only_grow(quoting, piece.lead, piece.raw[..earlier], 0)
    reader.breaks_only_grow(quoting, piece.lead, piece.raw, earlier + 1)
    reader.parse_at(quoting, piece.lead, piece.raw, earlier)
  }
}

// If a / is still to end a name, what was typed so far can be kept, and the front has more to come.
pub proof fn keepable_if_names_end(quoting: Quoting, piece: Piece, text: [Char], earlier: Int) {
  require piece.is_sound(quoting) and 0 <= earlier <= piece.raw.size

  spec typed = piece.lead + piece.raw[..earlier]
  spec front_end = parse(quoting, piece.lead).text.size + piece.front().size

  claim every size in earlier..=piece.raw.size {
    if expansion_rules.is_past_names(quoting, piece, text, size) {
      is_keepable(quoting, piece, text, earlier)
        and (names_in(quoting, piece, typed) is not :unfinished
          or parse(quoting, typed).text.size < front_end)
    }
  } by {
    if expansion_rules.is_past_names(quoting, piece, text, size) {
      was_keepable(quoting, piece, text, earlier, size)
    }
  }
}

pub proof fn keepable_if_it_can_stay(quoting: Quoting, piece: Piece, text: [Char], size: Int) {
  require piece.is_sound(quoting) and styles.can_stay(quoting, piece, text, false)
  require 0 <= size <= piece.raw.size
  decreases size
  claim is_keepable(quoting, piece, text, size)
  claim names_in(quoting, piece, piece.lead + piece.raw[..size]) is :not_begun
    or not styles.escapes_after_quote(quoting, piece.lead + piece.raw)
  claim if begins_expansion(quoting, piece, piece.lead + piece.raw[..size]) {
    piece.raw.get(size) is some(next)
      and not quoting.is_mark(next)
      and quoting.escape != next
      and parse(quoting, piece.lead + piece.raw[..size]).mode is :bare | :quoted(_)
  }

  reader.breaks_only_grow(quoting, piece.lead, piece.raw[..size], 0)
  reader.text_only_grows(quoting, piece.lead, piece.raw, size)
  if size > 0 {
    keepable_if_it_can_stay(quoting, piece, text, size - 1)
    reader.parse_at(quoting, piece.lead, piece.raw, size - 1)
  }
}

// In a piece that can stay, only a closing quote or an unfinished escape comes after `size`
// characters. Any expansion has then got past its sign, and is in the quote that the piece ends in.
pub proof fn ends_settled_if_it_can_stay(quoting: Quoting, piece: Piece, text: [Char], size: Int) {
  require piece.is_sound(quoting) and styles.can_stay(quoting, piece, text, false)
  require expansion_rules.is_last_settled(quoting, piece, size)

  spec typed = piece.lead + piece.raw[..size]

  claim not begins_expansion(quoting, piece, typed)
  claim names_in(quoting, piece, typed) is :not_begun
    or parse(quoting, typed).mode.open_quote() == styles.ending_quote(piece.reading.mode)

  keepable_if_it_can_stay(quoting, piece, text, size)
  if size < piece.raw.size { pieces.stays_in_word(quoting, piece, size) }
  if size + 1 < piece.raw.size { pieces.stays_in_word(quoting, piece, size + 1) }
  if size + 2 < piece.raw.size { pieces.stays_in_word(quoting, piece, size + 2) }
}

// How many typed characters have to stay: all of them if they can, or else those up to the last /
// that ends a name.
pub spec fn fixed_size(quoting: Quoting, piece: Piece, text: [Char]) -> Int {
  opaque

  claim 0 <= result <= min(piece.raw.size, piece.keepable_size)
  claim if styles.can_stay(quoting, piece, text, false) {
    result == piece.raw.size
  } else {
    result == 0 or expansion_rules.is_past_names(quoting, piece, text, result)
  }

  claim every size in 0..=piece.raw.size {
    if expansion_rules.is_past_names(quoting, piece, text, size) { size <= result }
  }

  if styles.can_stay(quoting, piece, text, false) { return piece.raw.size }
  last_past_names(quoting, piece, text, piece.raw.size)
}

spec fn last_past_names(quoting: Quoting, piece: Piece, text: [Char], limit: Int) -> Int {
  claim result == 0 or expansion_rules.is_past_names(quoting, piece, text, result)
  claim every size in 0..=limit {
    if expansion_rules.is_past_names(quoting, piece, text, size) { size <= result }
  }

  if limit <= 0 { return 0 }
  if expansion_rules.is_past_names(quoting, piece, text, limit) { return limit }
  last_past_names(quoting, piece, text, limit - 1)
}

// Each character that has to stay can be kept, and so is read as the text spells it.
pub proof fn keepable_if_fixed(quoting: Quoting, piece: Piece, text: [Char], index: Int) {
  require piece.is_sound(quoting) and 0 <= index < fixed_size(quoting, piece, text)
  claim is_keepable(quoting, piece, text, index + 1)
  claim {
    head = parse(quoting, piece.lead).text
    was = parse(quoting, piece.lead + piece.raw[..index])
    now = parse(quoting, piece.lead + piece.raw[..index + 1])
    if reader.step(quoting, was.mode, piece.raw[index]).effect is :add | :add_after(_) {
      text.get(now.text.size - head.size - 1) == piece.raw[index]
    }
  }

  if styles.can_stay(quoting, piece, text, false) {
    keepable_if_it_can_stay(quoting, piece, text, index + 1)
  } else {
    was_keepable(quoting, piece, text, index + 1, fixed_size(quoting, piece, text))
  }

  pieces.stays_in_word(quoting, piece, index)
}

// Whether `expansion` is the state after `typed`, none of which has to be quoted.
pub spec fn is_state_after(
  quoting: Quoting,
  piece: Piece,
  typed: [Char],
  expansion: Expansion,
) -> Bool {
  open = open_brackets(quoting, piece, typed)
  (expansion.stage is :begun(_)) == begins_expansion(quoting, piece, typed)
    and (expansion.stage is :begun('$')) == ends_with_dollar(quoting, piece, typed)
    and expansion.brackets.closer == open.closer
    and expansion.brackets.depth == open.depth
    and (expansion.stage is not :in_name(_) or syntax.ends_in_name(quoting, piece, typed))
    and (expansion.stage is not :after_name or syntax.ends_after_name(quoting, piece, typed))
    and match names_in(quoting, piece, typed) {
      :not_begun | :ended => expansion.stage is :outside
      :unfinished => true
      :unsafe => false
    }
}

// `Expansion.after` keeps that so, for just the characters that can stay.
pub proof fn follows_state(quoting: Quoting, piece: Piece, index: Int, expansion: Expansion) {
  require piece.is_sound(quoting) and 0 <= index < piece.raw.size
  require is_state_after(quoting, piece, piece.lead + piece.raw[..index], expansion)

  spec char = piece.raw[index]
  spec mode = parse(quoting, piece.lead + piece.raw[..index]).mode
  spec typed = piece.lead + piece.raw[..index + 1]

  claim expansion.is_spoiled_by(quoting, mode, char) == (names_in(quoting, piece, typed) is :unsafe)
  claim if names_in(quoting, piece, typed) is not :unsafe
      and expansion.after(quoting, mode, char) returns next {
    is_state_after(quoting, piece, typed, next)
  }

  reader.parse_at(quoting, piece.lead, piece.raw, index)
  if names_in(quoting, piece, typed) is not :unsafe
      and expansion.after(quoting, mode, char) returns next {
    prove not expansion.is_spoiled_by(quoting, mode, char)
    prove (next.stage is :begun(_)) == begins_expansion(quoting, piece, typed)
    prove (next.stage is :begun('$')) == ends_with_dollar(quoting, piece, typed)
    prove next.brackets.closer == open_brackets(quoting, piece, typed).closer
    prove next.brackets.depth == open_brackets(quoting, piece, typed).depth
    prove next.stage is not :in_name(_) or syntax.ends_in_name(quoting, piece, typed)
    prove next.stage is not :after_name or syntax.ends_after_name(quoting, piece, typed)
    prove names_in(quoting, piece, typed) is :unfinished or next.stage is :outside
  }
}

// What's so of a line's end doesn't depend on what was typed after the head.
pub proof fn alike_after_the_head(quoting: Quoting, a: Piece, b: Piece, chars: [Char]) {
  require a.lead == b.lead
  decreases chars.size
  claim begins_expansion(quoting, a, chars) == begins_expansion(quoting, b, chars)
  claim ends_with_dollar(quoting, a, chars) == ends_with_dollar(quoting, b, chars)
  claim open_brackets(quoting, a, chars) == open_brackets(quoting, b, chars)
  claim syntax.ends_in_name(quoting, a, chars) == syntax.ends_in_name(quoting, b, chars)
  claim protection.exposes_nothing(quoting, a, chars)
    == protection.exposes_nothing(quoting, b, chars)

  if chars.size > 0 { alike_after_the_head(quoting, a, b, chars[..chars.size - 1]) }
}

// Names end in the same places in two pieces, for as long as they're typed alike.
pub proof fn names_alike(quoting: Quoting, a: Piece, b: Piece, size: Int) {
  require a.lead == b.lead
    and 0 <= size <= min(a.raw.size, b.raw.size)
    and a.raw[..size] == b.raw[..size]
  decreases size

  spec typed = a.lead + a.raw[..size]

  claim names_in(quoting, a, typed) == names_in(quoting, b, typed)
  claim protection.makes_no_new_syntax(quoting, a, typed)
    == protection.makes_no_new_syntax(quoting, b, typed)

  if size > 0 { names_alike(quoting, a, b, size - 1) }
}

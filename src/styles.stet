// What it means to carry on in the person's quoting style, and to quote all that needs it. Only
// claims use these definitions, and they're kept apart from the writer so that one slip can't
// change both.
//
// Throughout, `chars` is a line up to the end of its rewritten piece.

import unicode
import ./conventions { Quoting }
import ./pieces { Piece }
import ./reader { Mode, parse }

// Tab writes in the quote that the piece ended in, or outside quotes if it ended there. Only where
// an escape won't do may it open a quote, which is then the last one that the person used, if any.
pub spec fn keeps_style(quoting: Quoting, piece: Piece, chars: [Char], text: [Char]) -> Bool {
  opaque

  is_written_in(quoting, piece, chars, ending_quote(piece.reading.mode))
    or (needs_new_quote(quoting, piece, text)
      and is_written_in(quoting, piece, chars, new_quote(quoting, piece)))
}

pub spec fn ending_quote(mode: Mode) -> Char? {
  match mode {
    :quoted(mark) | :after_quoted_escape(mark) | :after_quote(mark) => mark
    :bare | :after_escape => none
  }
}

pub spec fn needs_new_quote(quoting: Quoting, piece: Piece, text: [Char]) -> Bool {
  ending_quote(piece.reading.mode) is none
    and (text.size == 0
      or text.any(
        char => quoting.needs_protection(char)
          and (quoting.escape is none or quoting.is_joined(char))
      ))
}

pub spec fn new_quote(quoting: Quoting, piece: Piece) -> Char? {
  last_used(quoting, piece.lead, piece.raw) else quoting.default_quote()
}

pub spec fn last_used(quoting: Quoting, lead: [Char], raw: [Char]) -> Char? {
  if raw.size == 0 { return parse(quoting, lead).mode.open_quote() }
  parse(quoting, lead + raw).mode.open_quote() else last_used(quoting, lead, raw[..raw.size - 1])
}

pub spec fn is_written_in(quoting: Quoting, piece: Piece, chars: [Char], quote: Char?) -> Bool {
  mode = parse(quoting, chars).mode
  adds_in(quoting, piece, chars, quote)
    and if quote is none { mode.open_quote() is none } else { ending_quote(mode) == quote }
}

// Whether all that Tab added to `chars` is in the style of `quote`. It opens no other quote,
// and steps outside this one only for a character that it can't hold. For an expansion's sake, it
// may also correct what was typed in the person's own quotes, and finish a name in that name's.
pub spec fn adds_in(quoting: Quoting, piece: Piece, chars: [Char], quote: Char?) -> Bool {
  if chars.is_prefix_of(piece.lead + piece.raw) or is_corrected(quoting, piece, chars) {
    return true
  }

  earlier = chars[..chars.size - 1]
  char = chars[chars.size - 1]
  if ends_in_name(quoting, piece, earlier) and (is_name_char(char) or char == '/') {
    return adds_in(quoting, piece, earlier, quote)
  }

  next = reader.step(quoting, parse(quoting, earlier).mode, char)
  adds_in(quoting, piece, earlier, quote) and match (next.mode.open_quote(), quote) {
    (some(open), _) => quote == open
    (none, some(mark)) => next.effect is :nothing or char == mark or quoting.excludes(mark, char)
    (none, none) => true
  }
}

// Whether `chars` have something left to expand, and stand in for what was typed as far as they go.
pub spec fn is_corrected(quoting: Quoting, piece: Piece, chars: [Char]) -> Bool {
  opaque

  not exposes_nothing(quoting, piece, chars)
    and has_only_typed_syntax(quoting, piece, chars)
    and parse(quoting, chars).text.size <= keepable_text(quoting, piece).size
}

// What the word reads as, up to the end of what may stay ahead of what's inserted.
pub spec fn keepable_text(quoting: Quoting, piece: Piece) -> [Char] {
  parse(quoting, piece.lead + piece.raw[..min(piece.raw.size, piece.keepable_size)]).text
}

// What was typed stays as it is, apart from a closing quote or an unfinished escape at its end.
// That's so unless the piece's case is corrected, it needs a new quote, it has loose syntax, or the
// rest of the text wouldn't fit the expansion that it ends in.
pub spec fn keeps_typing(
  quoting: Quoting,
  piece: Piece,
  chars: [Char],
  text: [Char],
  is_literal: Bool,
) -> Bool {
  opaque

  if not can_stay(quoting, piece, text, is_literal)
      or needs_new_quote(quoting, piece, text)
      or not fits_expansion(quoting, piece, text) {
    return true
  }

  every size in 0..=piece.raw.size {
    if parse(quoting, piece.lead + piece.raw[..size]).mode is :bare | :quoted(_) {
      (piece.lead + piece.raw[..size]).is_prefix_of(chars)
    }
  }
}

// Whether `text` continues the piece, and the only syntax that was typed in it is meant to expand
// and is directly followed by a character of the piece's text, like the ~ of ~/.
pub spec fn can_stay(quoting: Quoting, piece: Piece, text: [Char], is_literal: Bool) -> Bool {
  piece.keepable_size >= piece.raw.size
    and piece.reading.text.is_prefix_of(text)
    and every index in 0..piece.raw.size {
      mode = parse(quoting, piece.lead + piece.raw[..index]).mode
      if is_syntax(quoting, mode, piece.raw[index]) {
        not is_literal
          and quoting.is_expanded(piece.raw[index])
          and piece.raw.get(index + 1) is some(next)
          and not quoting.is_mark(next)
          and quoting.escape != next
          and not escapes_after_quote(quoting, piece.lead + piece.raw)
      }
    }
}

// Whether the rest of `text` could follow what was typed. It can't go on with a name past a quote
// mark, and nothing can be quoted between brackets that are still open.
pub spec fn fits_expansion(quoting: Quoting, piece: Piece, text: [Char]) -> Bool {
  not cuts_name(quoting, piece, text) and every size in 0..=piece.raw.size {
    typed = piece.lead + piece.raw[..size]
    if is_last_settled(quoting, piece, size)
        and open_brackets(quoting, piece, typed).closer is not none {
      needs_no_quoting(quoting, piece, text, size)
    }
  }
}

pub spec fn cuts_name(quoting: Quoting, piece: Piece, text: [Char]) -> Bool {
  opaque

  next = text.get(piece.front().size) else return false
  is_name_char(next) and any size in 0..=piece.raw.size {
    typed = piece.lead + piece.raw[..size]
    parse(quoting, typed).mode is :bare | :quoted(_)
      and parse(quoting, typed).text.size
        == parse(quoting, piece.lead).text.size + piece.front().size
      and ends_after_name(quoting, piece, typed)
  }
}

// Whether only a closing quote or an unfinished escape can come after `size` typed characters.
pub spec fn is_last_settled(quoting: Quoting, piece: Piece, size: Int) -> Bool {
  if size < 0 or size > piece.raw.size { return false }
  parse(quoting, piece.lead + piece.raw[..size]).mode is :bare | :quoted(_)
    and every later in 0..=piece.raw.size {
      if parse(quoting, piece.lead + piece.raw[..later]).mode is :bare | :quoted(_) {
        later <= size
      }
    }
}

// Whether the rest of `text` could go as it is after `size` typed characters, in double quotes.
pub spec fn needs_no_quoting(quoting: Quoting, piece: Piece, text: [Char], size: Int) -> Bool {
  if size < 1 or size > piece.raw.size { return false }
  parsed = parse(quoting, piece.lead + piece.raw[..size])
  done = parsed.text.size - parse(quoting, piece.lead).text.size
  parsed.mode == :quoted('"')
    and not quoting.is_joined(piece.raw[size - 1])
    and every index in max(done, 0)..text.size { goes_as_it_is(quoting, text[index]) }
}

pub spec fn goes_as_it_is(quoting: Quoting, char: Char) -> Bool {
  char != '"'
    and not quoting.is_joined(char)
    and not quoting.escapes_inside('"', char)
    and not quoting.excludes('"', char)
}

// Whether `chars` end with a closing quote and an unfinished escape. More text would go outside
// that quote, so "$HO"\ can't be continued as $HOME.
pub spec fn escapes_after_quote(quoting: Quoting, chars: [Char]) -> Bool {
  chars.size > 0
    and parse(quoting, chars).mode is :after_escape
    and parse(quoting, chars[..chars.size - 1]).mode is :after_quote(_)
}

// Once a / has ended the name after a character that's meant to expand, as in ~/ or $HOME/, what
// was typed that far stays, however the piece goes on and whatever quote it then needs.
pub spec fn keeps_ended_names(quoting: Quoting, piece: Piece, chars: [Char], text: [Char]) -> Bool {
  opaque

  every size in 0..=piece.raw.size {
    if is_past_names(quoting, piece, text, size) {
      (piece.lead + piece.raw[..size]).is_prefix_of(chars)
    }
  }
}

// Whether `text` continues the first `size` typed characters, in which a / has ended every name.
pub spec fn is_past_names(quoting: Quoting, piece: Piece, text: [Char], size: Int) -> Bool {
  if size < 0 or size > min(piece.raw.size, piece.keepable_size) { return false }
  typed = piece.lead + piece.raw[..size]
  names_in(quoting, piece, typed) is :ended
    and parse(quoting, typed).mode is :bare | :quoted(_)
    and parse(quoting, typed).text.is_prefix_of(parse(quoting, piece.lead).text + text)
    and parse(quoting, typed).text.size <= parse(quoting, piece.lead).text.size + piece.front().size
}

// How far a piece has got with the names that follow its expanding characters. It's `unsafe` once
// it has syntax that Tab must quote, such as a bare * or a $'. A / ends nothing between brackets,
// as in "$(a/b)".
pub spec type Names = not_begun | unfinished | ended | unsafe

pub spec fn names_in(quoting: Quoting, piece: Piece, typed: [Char]) -> Names {
  claim result is :unsafe or makes_no_new_syntax(quoting, piece, typed)
  claim if result is :unfinished | :ended {
    any index in piece.lead.size..typed.size { quoting.is_expanded(typed[index]) }
  }

  claim if result is :not_begun | :ended {
    not begins_expansion(quoting, piece, typed)
      and not ends_with_dollar(quoting, piece, typed)
      and open_brackets(quoting, piece, typed).closer is none
  }

  if typed.size <= piece.lead.size { return :not_begun }
  earlier = typed[..typed.size - 1]
  char = typed[typed.size - 1]
  so_far = names_in(quoting, piece, earlier)
  if so_far is :unsafe or not makes_no_new_syntax(quoting, piece, typed) { return :unsafe }
  if is_syntax(quoting, parse(quoting, earlier).mode, char) {
    return if may_expand(quoting, piece, earlier, char) { :unfinished } else { :unsafe }
  }

  if open_brackets(quoting, piece, earlier).closer is not none { return so_far }
  if so_far is :unfinished and char == '/' and not quoting.needs_protection(char) {
    :ended
  } else {
    so_far
  }
}

// Whether every character of the piece is protected from being taken as syntax, apart from one
// that's meant to expand and is where the person typed it. Reading back doesn't cover this, since
// the reader takes a bare * or $ for an ordinary character.
pub spec fn is_protected(quoting: Quoting, piece: Piece, chars: [Char], is_literal: Bool) -> Bool {
  claim if result and is_literal { exposes_nothing(quoting, piece, chars) }
  claim if exposes_nothing(quoting, piece, chars) { result }

  if chars.size <= piece.lead.size { return true }
  earlier = chars[..chars.size - 1]
  char = chars[chars.size - 1]
  is_kept = chars.is_prefix_of(piece.lead + piece.raw)
    and chars.size <= piece.lead.size + piece.keepable_size
  is_meant = not is_literal
    and may_expand(quoting, piece, earlier, char)
    and (is_kept or is_in_place(quoting, piece, earlier, char))
  is_protected(quoting, piece, earlier, is_literal)
    and (is_ordinary(quoting, parse(quoting, earlier).mode, char) or is_meant)
}

// Whether the person typed `char` at the place in the text where `earlier` ends, and ahead of
// what's inserted. It's no less protected now than it was then.
pub spec fn is_in_place(quoting: Quoting, piece: Piece, earlier: [Char], char: Char) -> Bool {
  opaque

  any index in 0..min(piece.raw.size, piece.keepable_size) {
    piece.raw[index] == char and stands_for(quoting, earlier, piece.lead + piece.raw[..index], char)
  }
}

pub spec fn stands_for(quoting: Quoting, written: [Char], typed: [Char], next: Char) -> Bool {
  now = parse(quoting, written)
  was = parse(quoting, typed)
  now.text.size == was.text.size
    and (now.mode == was.mode or match now.mode {
      :after_escape | :after_quoted_escape(_) => true
      :quoted(_) => quoting.escape is none
      :after_quote(mark) => was.mode is :bare and next != mark
      :bare => false
    })
}

// Whether each character is quoting, or has no role, or is where the person typed it.
pub spec fn has_only_typed_syntax(quoting: Quoting, piece: Piece, chars: [Char]) -> Bool {
  if chars.size <= piece.lead.size { return true }
  earlier = chars[..chars.size - 1]
  char = chars[chars.size - 1]
  mode = parse(quoting, earlier).mode
  is_quoting = reader.step(quoting, mode, char).effect is :nothing
    and (quoting.is_mark(char) or quoting.escape == char)
  is_plain = not quoting.needs_protection(char) and not is_syntax(quoting, mode, char)
  has_only_typed_syntax(quoting, piece, earlier)
    and (is_quoting or is_plain or is_in_place(quoting, piece, earlier, char))
}

// Whether every character of the piece is protected, with no exception for what's meant to expand.
pub spec fn exposes_nothing(quoting: Quoting, piece: Piece, chars: [Char]) -> Bool {
  if chars.size <= piece.lead.size { return true }
  earlier = chars[..chars.size - 1]
  exposes_nothing(quoting, piece, earlier)
    and is_ordinary(quoting, parse(quoting, earlier).mode, chars[chars.size - 1])
}

pub spec fn is_ordinary(quoting: Quoting, mode: Mode, char: Char) -> Bool {
  // An escape would remove this newline, so a quote that can hold it is protection enough.
  is_quoted_newline =
    quoting.is_joined(char) and mode is :quoted(mark) and not quoting.excludes(mark, char)
  not is_syntax(quoting, mode, char) or is_quoted_newline
}

// Whether the person could mean `char` to expand after `earlier`. A ! has to be inside an
// expansion.
pub spec fn may_expand(quoting: Quoting, piece: Piece, earlier: [Char], char: Char) -> Bool {
  is_inside = open_brackets(quoting, piece, earlier).closer is not none
    or (quoting.is_posix and ends_with_dollar(quoting, piece, earlier))
  quoting.is_expanded(char) or (char == '!' and is_inside)
}

// What would close an expansion's outermost brackets, and how many times it has to come.
pub spec data OpenBrackets { closer: Char?, depth: Int }

pub spec fn open_brackets(quoting: Quoting, piece: Piece, chars: [Char]) -> OpenBrackets {
  claim result.depth >= 0 and (result.closer is none) == (result.depth == 0)

  if chars.size <= piece.lead.size { return OpenBrackets { closer: none, depth: 0 } }
  earlier = chars[..chars.size - 1]
  char = chars[chars.size - 1]
  open = open_brackets(quoting, piece, earlier)
  mode = parse(quoting, earlier).mode
  if mode is :after_escape or reader.step(quoting, mode, char).effect is not :add { return open }
  if open.closer == char {
    return OpenBrackets {
      closer: if open.depth > 1 { char } else { none },
      depth: max(open.depth - 1, 0),
    }
  }

  closer = quoting.closer_of(char)
  can_open = ends_with_dollar(quoting, piece, earlier) or (open.closer is not none and char != '{')
  if closer is not none and can_open and (open.closer is none or open.closer == closer) {
    OpenBrackets { closer, depth: open.depth + 1 }
  } else {
    open
  }
}

// Whether nothing that follows a character that's left to expand turns it into other syntax, as in
// $' or $(. No quote opens there, and anything else that's special is as the person typed it.
pub spec fn makes_no_new_syntax(quoting: Quoting, piece: Piece, chars: [Char]) -> Bool {
  if chars.size <= piece.lead.size { return true }
  earlier = chars[..chars.size - 1]
  char = chars[chars.size - 1]
  mode = parse(quoting, earlier).mode
  opens_quote = mode is :bare and quoting.is_mark(char)
  is_harmless =
    not quoting.needs_protection(char) or quoting.escape == char or mode == :quoted(char)
  is_typed =
    chars.is_prefix_of(piece.lead + piece.raw) or is_in_place(quoting, piece, earlier, char)
  makes_no_new_syntax(quoting, piece, earlier)
    and (not begins_expansion(quoting, piece, earlier)
      or is_harmless
      or (is_typed and not opens_quote))
}

// Whether `chars` end with a character that's left to expand. A shell joins lines first, so an
// escaped newline after it doesn't count.
pub spec fn begins_expansion(quoting: Quoting, piece: Piece, chars: [Char]) -> Bool {
  claim if result { parse(quoting, chars).mode is not :after_quote(_) }

  if chars.size <= piece.lead.size { return false }
  earlier = chars[..chars.size - 1]
  char = chars[chars.size - 1]
  mode = parse(quoting, earlier).mode
  if reader.step(quoting, mode, char).effect is :nothing and not quoting.is_mark(char) {
    return begins_expansion(quoting, piece, earlier)
  }

  is_syntax(quoting, mode, char) and not quoting.is_joined(char)
}

// Whether they do, and that character is a $.
pub spec fn ends_with_dollar(quoting: Quoting, piece: Piece, chars: [Char]) -> Bool {
  if chars.size <= piece.lead.size { return false }
  earlier = chars[..chars.size - 1]
  char = chars[chars.size - 1]
  mode = parse(quoting, earlier).mode
  if reader.step(quoting, mode, char).effect is :nothing and not quoting.is_mark(char) {
    return ends_with_dollar(quoting, piece, earlier)
  }

  char == '$' and is_syntax(quoting, mode, char)
}

// Whether `chars` end with a character that's left to expand, and then only what a name could hold.
pub spec fn ends_in_name(quoting: Quoting, piece: Piece, chars: [Char]) -> Bool {
  claim if begins_expansion(quoting, piece, chars) { result }

  if chars.size <= piece.lead.size { return false }
  earlier = chars[..chars.size - 1]
  char = chars[chars.size - 1]
  mode = parse(quoting, earlier).mode
  is_in_name = if reader.step(quoting, mode, char).effect is :nothing {
    not quoting.is_mark(char)
  } else {
    is_name_char(char) or char is '-' | '.' or quoting.is_special(char)
  }

  is_syntax(quoting, mode, char) or (is_in_name and ends_in_name(quoting, piece, earlier))
}

// Whether they end with such a name and a quote mark, and have no text after that.
pub spec fn ends_after_name(quoting: Quoting, piece: Piece, chars: [Char]) -> Bool {
  if chars.size <= piece.lead.size { return false }
  earlier = chars[..chars.size - 1]
  char = chars[chars.size - 1]
  reader.step(quoting, parse(quoting, earlier).mode, char).effect is :nothing
    and (ends_after_name(quoting, piece, earlier)
      or (quoting.is_mark(char) and ends_in_name(quoting, piece, earlier)))
}

pub spec fn is_name_char(char: Char) -> Bool {
  unicode.is_letter(char) or char.is_digit() or char == '_'
}

// Whether `char` is part of the piece's text here, but a shell would give it some other meaning.
pub spec fn is_syntax(quoting: Quoting, mode: Mode, char: Char) -> Bool {
  reader.step(quoting, mode, char).effect is :add and match mode {
    :bare => quoting.is_special(char)
    :after_quote(mark) => char != mark and quoting.is_special(char)
    :quoted(mark) => quoting.escapes_inside(mark, char) or quoting.excludes(mark, char)
    :after_escape | :after_quoted_escape(_) => false
  }
}

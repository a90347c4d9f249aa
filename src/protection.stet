// What it means to quote all that needs it. Only claims use these definitions, and they're kept
// apart from the code that writes a piece so that one slip can't change both.
//
// Throughout, `chars` is a line up to the end of its rewritten piece.

import ./conventions { Quoting }
import ./pieces { Piece }
import ./reader { Mode, parse }
import ./syntax { begins_expansion, is_syntax, may_expand }

// Whether every character of the piece is protected from being taken as syntax, apart from one
// that's meant to expand and is where the person typed it. Reading back doesn't cover this, since
// the reader takes a bare * or $ for an ordinary character.
pub spec fn is_protected(quoting: Quoting, piece: Piece, chars: [Char], is_literal: Bool) -> Bool {
  claim if result and is_literal { exposes_nothing(quoting, piece, chars) }
  claim if exposes_nothing(quoting, piece, chars) { result }

  if chars.size <= piece.lead.size { return true }
  earlier = chars[..chars.size - 1]
  char = chars[chars.size - 1]
  is_kept = chars.is_prefix_of(piece.lead + piece.raw)
    and chars.size <= piece.lead.size + piece.keepable_size
  is_meant = not is_literal
    and may_expand(quoting, piece, earlier, char)
    and (is_kept or is_in_place(quoting, piece, earlier, char))
  is_protected(quoting, piece, earlier, is_literal)
    and (is_ordinary(quoting, parse(quoting, earlier).mode, char) or is_meant)
}

// Whether every character of the piece is protected, with no exception for what's meant to expand.
pub spec fn exposes_nothing(quoting: Quoting, piece: Piece, chars: [Char]) -> Bool {
  if chars.size <= piece.lead.size { return true }
  earlier = chars[..chars.size - 1]
  exposes_nothing(quoting, piece, earlier)
    and is_ordinary(quoting, parse(quoting, earlier).mode, chars[chars.size - 1])
}

pub spec fn is_ordinary(quoting: Quoting, mode: Mode, char: Char) -> Bool {
  // An escape would remove this newline, so a quote that can hold it is protection enough.
  is_quoted_newline =
    quoting.is_joined(char) and mode is :quoted(mark) and not quoting.excludes(mark, char)
  not is_syntax(quoting, mode, char) or is_quoted_newline
}

// Whether nothing that follows a character that's left to expand turns it into other syntax, as in
// $' or $(. No quote opens there, and anything else that's special is as the person typed it.
pub spec fn makes_no_new_syntax(quoting: Quoting, piece: Piece, chars: [Char]) -> Bool {
  if chars.size <= piece.lead.size { return true }
  earlier = chars[..chars.size - 1]
  char = chars[chars.size - 1]
  mode = parse(quoting, earlier).mode
  opens_quote = mode is :bare and quoting.is_mark(char)
  is_harmless =
    not quoting.needs_protection(char) or quoting.escape == char or mode == :quoted(char)
  is_typed =
    chars.is_prefix_of(piece.lead + piece.raw) or is_in_place(quoting, piece, earlier, char)
  makes_no_new_syntax(quoting, piece, earlier)
    and (not begins_expansion(quoting, piece, earlier)
      or is_harmless
      or (is_typed and not opens_quote))
}

// Whether each character is quoting, or has no role, or is where the person typed it.
pub spec fn has_only_typed_syntax(quoting: Quoting, piece: Piece, chars: [Char]) -> Bool {
  if chars.size <= piece.lead.size { return true }
  earlier = chars[..chars.size - 1]
  char = chars[chars.size - 1]
  mode = parse(quoting, earlier).mode
  is_quoting = reader.step(quoting, mode, char).effect is :nothing
    and (quoting.is_mark(char) or quoting.escape == char)
  is_plain = not quoting.needs_protection(char) and not is_syntax(quoting, mode, char)
  has_only_typed_syntax(quoting, piece, earlier)
    and (is_quoting or is_plain or is_in_place(quoting, piece, earlier, char))
}

// Whether the person typed `char` at the place in the text where `earlier` ends, and ahead of
// what's inserted. It's no less protected now than it was then.
pub spec fn is_in_place(quoting: Quoting, piece: Piece, earlier: [Char], char: Char) -> Bool {
  opaque

  any index in 0..min(piece.raw.size, piece.keepable_size) {
    piece.raw[index] == char and stands_for(quoting, earlier, piece.lead + piece.raw[..index], char)
  }
}

pub spec fn stands_for(quoting: Quoting, written: [Char], typed: [Char], next: Char) -> Bool {
  now = parse(quoting, written)
  was = parse(quoting, typed)
  now.text.size == was.text.size
    and (now.mode == was.mode or match now.mode {
      :after_escape | :after_quoted_escape(_) => true
      :quoted(_) => quoting.escape is none
      :after_quote(mark) => was.mode is :bare and next != mark
      :bare => false
    })
}

// When an expansion that was typed has to stay. Only claims use these definitions, and they're kept
// apart from the code that keeps one so that one slip can't change both.
//
// Throughout, a `size` counts a piece's characters as they were typed.

import ./conventions { Quoting }
import ./pieces { Piece }
import ./protection { makes_no_new_syntax }
import ./reader { parse }
import ./syntax { begins_expansion, ends_with_dollar, open_brackets }

// Once a / has ended the name after a character that's meant to expand, as in ~/ or $HOME/, what
// was typed that far stays, however the piece goes on and whatever quote it then needs.
pub spec fn keeps_ended_names(quoting: Quoting, piece: Piece, chars: [Char], text: [Char]) -> Bool {
  opaque

  every size in 0..=piece.raw.size {
    if is_past_names(quoting, piece, text, size) {
      (piece.lead + piece.raw[..size]).is_prefix_of(chars)
    }
  }
}

// Whether `text` continues the first `size` typed characters, in which a / has ended every name.
pub spec fn is_past_names(quoting: Quoting, piece: Piece, text: [Char], size: Int) -> Bool {
  if size < 0 or size > min(piece.raw.size, piece.keepable_size) { return false }
  typed = piece.lead + piece.raw[..size]
  names_in(quoting, piece, typed) is :ended
    and parse(quoting, typed).mode is :bare | :quoted(_)
    and parse(quoting, typed).text.is_prefix_of(parse(quoting, piece.lead).text + text)
    and parse(quoting, typed).text.size <= parse(quoting, piece.lead).text.size + piece.front().size
}

// How far a piece has got with the names that follow its expanding characters. It's `unsafe` once
// it has syntax that Tab must quote, such as a bare * or a $'. A / ends nothing between brackets,
// as in "$(a/b)".
pub spec type Names = not_begun | unfinished | ended | unsafe

pub spec fn names_in(quoting: Quoting, piece: Piece, typed: [Char]) -> Names {
  claim result is :unsafe or makes_no_new_syntax(quoting, piece, typed)
  claim if result is :unfinished | :ended {
    any index in piece.lead.size..typed.size { quoting.is_expanded(typed[index]) }
  }

  claim if result is :not_begun | :ended {
    not begins_expansion(quoting, piece, typed)
      and not ends_with_dollar(quoting, piece, typed)
      and open_brackets(quoting, piece, typed).closer is none
  }

  if typed.size <= piece.lead.size { return :not_begun }
  earlier = typed[..typed.size - 1]
  char = typed[typed.size - 1]
  so_far = names_in(quoting, piece, earlier)
  if so_far is :unsafe or not makes_no_new_syntax(quoting, piece, typed) { return :unsafe }
  if syntax.is_syntax(quoting, parse(quoting, earlier).mode, char) {
    return if syntax.may_expand(quoting, piece, earlier, char) { :unfinished } else { :unsafe }
  }

  if open_brackets(quoting, piece, earlier).closer is not none { return so_far }
  if so_far is :unfinished and char == '/' and not quoting.needs_protection(char) {
    :ended
  } else {
    so_far
  }
}

// Whether the rest of `text` could follow what was typed. It can't go on with a name past a quote
// mark, and nothing can be quoted between brackets that are still open.
pub spec fn fits_expansion(quoting: Quoting, piece: Piece, text: [Char]) -> Bool {
  not cuts_name(quoting, piece, text) and every size in 0..=piece.raw.size {
    typed = piece.lead + piece.raw[..size]
    if is_last_settled(quoting, piece, size)
        and open_brackets(quoting, piece, typed).closer is not none {
      needs_no_quoting(quoting, piece, text, size)
    }
  }
}

pub spec fn cuts_name(quoting: Quoting, piece: Piece, text: [Char]) -> Bool {
  opaque

  next = text.get(piece.front().size) else return false
  syntax.is_name_char(next) and any size in 0..=piece.raw.size {
    typed = piece.lead + piece.raw[..size]
    parse(quoting, typed).mode is :bare | :quoted(_)
      and parse(quoting, typed).text.size
        == parse(quoting, piece.lead).text.size + piece.front().size
      and syntax.ends_after_name(quoting, piece, typed)
  }
}

// Whether only a closing quote or an unfinished escape can come after `size` typed characters.
pub spec fn is_last_settled(quoting: Quoting, piece: Piece, size: Int) -> Bool {
  if size < 0 or size > piece.raw.size { return false }
  parse(quoting, piece.lead + piece.raw[..size]).mode is :bare | :quoted(_)
    and every later in 0..=piece.raw.size {
      if parse(quoting, piece.lead + piece.raw[..later]).mode is :bare | :quoted(_) {
        later <= size
      }
    }
}

// Whether the rest of `text` could go as it is after `size` typed characters, in double quotes.
pub spec fn needs_no_quoting(quoting: Quoting, piece: Piece, text: [Char], size: Int) -> Bool {
  if size < 1 or size > piece.raw.size { return false }
  parsed = parse(quoting, piece.lead + piece.raw[..size])
  done = parsed.text.size - parse(quoting, piece.lead).text.size
  parsed.mode == :quoted('"')
    and not quoting.is_joined(piece.raw[size - 1])
    and every index in max(done, 0)..text.size { goes_as_it_is(quoting, text[index]) }
}

pub spec fn goes_as_it_is(quoting: Quoting, char: Char) -> Bool {
  char != '"'
    and not quoting.is_joined(char)
    and not quoting.escapes_inside('"', char)
    and not quoting.excludes('"', char)
}

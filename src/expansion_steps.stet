// The steps that keep an expansion which was typed. Tab quotes all that follows the first character
// that it changes or inserts, so without them the $USER of /ho‸/$USER would stop expanding.
//
// In order:
// 1. `fill` writes the text that goes ahead of an expansion in the back, as if it had been typed.
//    It's done once for a candidate, and `draft` takes the other steps each time that's written.
// 2. `corrections.apply` changes what was typed ahead of an expansion, where it stands.
// 3. `Draft.of` keeps as much of that as `Kept.of` allows, which finishes a name or backs out of an
//    expansion that can't go on. It spells the rest.
// 4. If that leaves the tail inside an unread part, the piece is written again with nothing kept to
//    expand.
//
// The first two steps hand on a `StandIn` for the piece. A literal text skips all but the third.

import ./conventions { Quoting }
import ./corrections
import ./drafts { Draft }
import ./expansions { Expansion }
import ./lines { Line }
import ./pieces { Piece }
import ./protection
import ./reader { Reading, parse }
import ./spellings
import ./surroundings
import ./syntax
import ./unread

// Returns the piece to write `text` over. That's `piece` itself, unless its back has an expansion.
pub fn fill(quoting: Quoting, piece: Piece, text: [Char], is_literal: Bool) -> Piece {
  proved require piece.is_sound(quoting)
  claim result.is_sound(quoting) and result.has_place_of(piece)
  claim if piece.back_size == 0 or is_literal { identical(result, piece) }
  claim identical(result, piece)
    or any size in 1..=piece.raw.size { is_filled(quoting, result, piece, size) }
  claim every line: Line {
    if surroundings.are_kept(quoting, result, line) { surroundings.are_kept(quoting, piece, line) }
  }

  if piece.back_size == 0 or is_literal { return piece }
  start = cut_at_expansion_in_back(quoting, piece) else return piece
  ending = piece.reading.text[start.reading.text.size..]
  start_text = text[..text.size - ending.size]
  written = draft(quoting, start, start_text, is_literal)
  closing = written.closing(start)

  // A new quote has to go around the back too.
  if start.reading.mode is :bare and not closing.is_empty() { return piece }
  chars = written.chars + closing
  raw = chars[piece.lead.size..] + piece.raw[start.raw.size..]
  filled =
    piece.stand_in(:filled, raw, Reading { mode: piece.reading.mode, text: start_text + ending })

  spec size = piece.raw.size - start.raw.size
  prove spellings.spells(quoting, piece.lead, chars, start_text)
  prove spellings.is_inside(parse(quoting, chars).mode, start.reading.mode.open_quote())
  prove filled.lead + filled.raw[..filled.raw.size - size] == chars
  prove reader.goes_on_alike(quoting, piece.lead + start.raw, chars, [piece.raw[start.raw.size]])
  prove filled.ends_like(quoting, piece, size)
  prove protection.is_protected(quoting, start, chars, false)
    and protection.makes_no_new_syntax(quoting, start, chars)
  proof safe_for_the_whole(quoting, start, piece, chars)
  prove is_filled(quoting, filled, piece, size)
  proof pieces.sound_if_it_ends_like(quoting, filled, piece, size)
  prove every line: Line {
    if surroundings.are_kept(quoting, filled, line) { surroundings.are_kept(quoting, piece, line) }
  } by {
    if surroundings.are_kept(quoting, filled, line) {
      surroundings.kept_if_it_ends_like(quoting, filled, piece, size, line)
    }
  }

  filled
}

// Writes `text` over a piece that `fill` returned.
pub fn draft(quoting: Quoting, piece: Piece, text: [Char], is_literal: Bool) -> Draft {
  proved require piece.is_sound(quoting)

  if is_literal { return quote_everything(quoting, piece, text) }
  corrected = corrections.apply(quoting, piece, text)
  written = Draft.of(quoting, piece, corrected, text, is_literal)

  // A part that's kept halfway can lose its end, as "${a}" does when Tab puts a { in it.
  hides_tail = piece.has_part_before_tail and unread.ends_in_part(quoting, written.chars)
  if hides_tail { quote_everything(quoting, piece, text) } else { written }
}

// Writes any text as a literal one is written.
fn quote_everything(quoting: Quoting, piece: Piece, text: [Char]) -> Draft {
  proved require piece.is_sound(quoting)

  Draft.of(quoting, piece, corrected: none, text: text, is_literal: true)
}

// Returns the piece up to the first character of its back that an expansion depends on. That skips
// an unread part which is going to be quoted.
fn cut_at_expansion_in_back(quoting: Quoting, piece: Piece) -> Piece? {
  proved require piece.is_sound(quoting)
  claim if result is some(start) {
    start.is_sound(quoting)
      and is_start_of(start, piece)
      and expands_in_back(quoting, piece, start.raw.size)
      and parse(quoting, piece.lead + start.raw).text
        == parse(quoting, piece.lead).text + start.reading.text
  }

  if not piece.raw.any(char => quoting.is_expanded(char)) { return none }

  safe_sizes = unread.safe_sizes(quoting, piece.lead, piece.raw)
  var reading = Reading { mode: piece.start_mode }, expansion = Expansion {}
  for index, char in piece.raw {
    spec parsed = parse(quoting, piece.lead + piece.raw[..index])

    invariant reading.mode == parsed.mode and parsed.breaks == parse(quoting, piece.lead).breaks
    invariant parse(quoting, piece.lead).text + reading.text == parsed.text

    proof reader.breaks_only_grow(quoting, piece.lead, piece.raw, index + 1)
    proof reader.parse_at(quoting, piece.lead, piece.raw, index)
    if expansion.depends_on(quoting, reading.mode, char)
        and reading.text.size >= piece.front().size
        and safe_sizes[index] == index {
      return piece.stand_in(:cut_short, piece.raw[..index], reading)
    }

    expansion = expansion.after(quoting, reading.mode, char)
    _ = reading.advance(quoting, char)
  }

  none
}

// Whether `filled` ends with the piece's last `size` typed characters, which begin with one that's
// meant to expand, and Tab has left nothing exposed before them.
spec fn is_filled(quoting: Quoting, filled: Piece, piece: Piece, size: Int) -> Bool {
  opaque

  if not filled.ends_like(quoting, piece, size) { return false }
  written = filled.lead + filled.raw[..filled.raw.size - size]
  expands_in_back(quoting, piece, piece.raw.size - size)
    and protection.is_protected(quoting, piece, written, false)
    and protection.makes_no_new_syntax(quoting, piece, written)
}

spec fn expands_in_back(quoting: Quoting, piece: Piece, index: Int) -> Bool {
  char = piece.raw.get(index) else return false
  parsed = parse(quoting, piece.lead + piece.raw[..index])
  may_expand =
    syntax.is_syntax(quoting, parsed.mode, char) and (quoting.is_expanded(char) or char == '!')
  is_escape =
    reader.step(quoting, parsed.mode, char).mode is :after_escape | :after_quoted_escape(_)
  (may_expand or is_escape)
    and parsed.text.size >= parse(quoting, piece.lead).text.size + piece.front().size
}

spec fn is_start_of(start: Piece, piece: Piece) -> Bool {
  start.lead == piece.lead
    and start.raw.is_prefix_of(piece.raw)
    and start.keepable_size == piece.keepable_size
    and start.rest.size == 0
    and not start.has_tail()
}

proof fn safe_for_the_whole(quoting: Quoting, start: Piece, piece: Piece, chars: [Char]) {
  require is_start_of(start, piece)
  decreases chars.size
  claim if protection.is_protected(quoting, start, chars, false) {
    protection.is_protected(quoting, piece, chars, false)
  }

  claim if protection.makes_no_new_syntax(quoting, start, chars) {
    protection.makes_no_new_syntax(quoting, piece, chars)
  }

  if chars.size > 0 {
    earlier = chars[..chars.size - 1]
    safe_for_the_whole(quoting, start, piece, earlier)
  }
}

// What it means to leave a piece's head and tail alone. Only claims use these definitions.

import ./conventions { Quoting }
import ./lines { Line }
import ./pieces { Piece }
import ./reader { parse }

// Whether `line` has all that was around the piece, as it was typed. The head then reads as it did,
// since reading goes from left to right. The tail has to as well, and so does all that follows it.
pub spec fn are_kept(quoting: Quoting, piece: Piece, line: Line) -> Bool {
  are_kept_in(quoting, piece, line.before + line.after)
}

spec fn are_kept_in(quoting: Quoting, piece: Piece, chars: [Char]) -> Bool {
  opaque

  end = chars.size - piece.rest.size
  if end < 0 or not piece.lead.is_prefix_of(chars[..end]) or chars[end..] != piece.rest {
    return false
  }

  not piece.has_tail() or every size in piece.divider_size()..=piece.rest.size {
    reads_alike(quoting, piece, chars[..end], piece.rest[..size])
  }
}

// Whether `more` reads the same after `written` as it did after the piece: in the same quote, with
// the same breaks, and as the same text.
spec fn reads_alike(quoting: Quoting, piece: Piece, written: [Char], more: [Char]) -> Bool {
  opaque

  head = parse(quoting, piece.lead)
  tail_start = head.text.size + piece.reading.text.size
  was = parse(quoting, piece.lead + piece.raw + more)
  now = parse(quoting, written + more)
  if now.mode != was.mode or now.breaks != was.breaks { return false }
  if was.breaks > head.breaks { return now.text == was.text }

  was.breaks == head.breaks
    and tail_start < was.text.size
    and now.text == parse(quoting, written).text + was.text[tail_start..]
}

// It's enough that what's written stays in the word, and leaves the tail's quote open and no other.
pub proof fn kept_if_quote_is(quoting: Quoting, piece: Piece, written: [Char]) {
  require piece.is_sound(quoting) and piece.lead.is_prefix_of(written)
  require if piece.has_tail() { leads_to_tail(quoting, piece, written) }
  claim are_kept_in(quoting, piece, written + piece.rest)

  if piece.has_tail() {
    prove every size in piece.divider_size()..=piece.rest.size {
      reads_alike(quoting, piece, written, piece.rest[..size])
    } by {
      tail_reads_alike(quoting, piece, written, size)
    }
  }
}

spec fn leads_to_tail(quoting: Quoting, piece: Piece, written: [Char]) -> Bool {
  parsed = parse(quoting, written)
  parsed.breaks == parse(quoting, piece.lead).breaks
    and parsed.mode is :bare | :quoted(_) | :after_quote(_)
    and parsed.mode.open_quote() == piece.reading.mode.open_quote()
}

proof fn tail_reads_alike(quoting: Quoting, piece: Piece, written: [Char], size: Int) {
  require piece.is_sound(quoting) and piece.has_tail() and leads_to_tail(quoting, piece, written)
  require piece.divider_size() <= size <= piece.rest.size
  decreases size
  claim reads_alike(quoting, piece, written, piece.rest[..size])

  reader.parse_at(quoting, written, piece.rest, size - 1)
  reader.parse_at(quoting, piece.lead + piece.raw, piece.rest, size - 1)
  if size > piece.divider_size() {
    tail_reads_alike(quoting, piece, written, size - 1)
  } else {
    reader.parse_at(quoting, written, piece.rest, 0)
    reader.parse_at(quoting, piece.lead + piece.raw, piece.rest, 0)
  }
}

// What's kept around a filled piece is kept around the one that was typed.
pub proof fn kept_if_it_ends_like(
  quoting: Quoting,
  filled: Piece,
  piece: Piece,
  size: Int,
  line: Line,
) {
  require filled.ends_like(quoting, piece, size)
  require are_kept(quoting, filled, line)
  claim are_kept(quoting, piece, line)

  if piece.has_tail() {
    alike_up_to(quoting, filled, piece, size, line.before + line.after, piece.rest.size)
  }
}

proof fn alike_up_to(
  quoting: Quoting,
  filled: Piece,
  piece: Piece,
  size: Int,
  chars: [Char],
  limit: Int,
) {
  require filled.ends_like(quoting, piece, size) and are_kept_in(quoting, filled, chars)
  require piece.has_tail() and 0 <= limit <= piece.rest.size <= chars.size
  decreases limit

  spec written = chars[..chars.size - piece.rest.size]

  claim every count in piece.divider_size()..=limit {
    reads_alike(quoting, piece, written, piece.rest[..count])
  }

  if limit >= piece.divider_size() {
    alike_up_to(quoting, filled, piece, size, chars, limit - 1)
    alike_if_it_ends_like(quoting, filled, piece, size, written, piece.rest[..limit])
  }
}

proof fn alike_if_it_ends_like(
  quoting: Quoting,
  filled: Piece,
  piece: Piece,
  size: Int,
  written: [Char],
  more: [Char],
) {
  require filled.ends_like(quoting, piece, size) and reads_alike(quoting, filled, written, more)
  claim reads_alike(quoting, piece, written, more)

  rest = piece.raw[piece.raw.size - size..] + more
  was = piece.lead + piece.raw[..piece.raw.size - size]
  now = filled.lead + filled.raw[..filled.raw.size - size]
  reader.stays_alike(quoting, was, now, rest, rest.size)
}

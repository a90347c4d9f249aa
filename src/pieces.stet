// Finds the piece of a word that Tab completes. The word's head comes before it, and its tail
// after.

import ./conventions { Quoting }
import ./divisions { Division }
import ./lines { Line }
import ./matching { Candidate, Case }
import ./reader { Mode, Parsed, Reading, parse }
import ./unread
import ./words { Word }

// A line, split around one piece. `raw` is the piece as it was typed, and `reading` is what it
// means. `lead` ends with the head, and `rest` begins with the tail.
pub type Piece {
  internal readonly lead: List<Char>,
  internal readonly raw: List<Char>,
  internal readonly rest: List<Char>,
  internal readonly reading: Reading,
  // The head may have opened a quote.
  internal readonly start_mode: Mode,
  // The divider that the tail begins with, or none if there's no tail.
  internal readonly divider: Char?,
  // Whether there's a tail, and the piece holds an unread part.
  internal readonly has_part_before_tail: Bool,
  // How many characters of its text are its back. It has none unless the caret splits it.
  internal readonly back_size: Size,
  // How many typed characters may stay ahead of what's inserted. With no back, they all may.
  internal readonly keepable_size: Size,
}
  claim @back_size <= @reading.text.size
  claim if @has_part_before_tail { @divider is not none }

pub fn Piece.has_tail(self) -> Bool { @divider is not none }

// Returns the text that a candidate has to start with.
pub fn Piece.front(self) -> [Char] { @reading.text[..@reading.text.size - @back_size] }

// Returns the text that a candidate has to end with.
pub fn Piece.back(self) -> [Char] {
  claim @front() + result == @reading.text and result.size == @back_size

  @reading.text[@reading.text.size - @back_size..]
}

// Returns how many typed characters the tail's first divider takes up, with any escape on it.
pub fn Piece.divider_size(self) -> Int {
  if @rest.first() == @divider { 1 } else { 2 }
}

// The pieces that nobody typed, which expansion_steps.stet has written over in place of the real
// one. One that has no `rest` ends its line. In one that has no back, all of `raw` may stay.
pub table StandIn | has_rest: Bool | has_back: Bool {
  // The piece as far as an expansion in its back.
  cut_short       | false          | true
  // The whole piece, with the text ahead of that expansion written in.
  filled          | true           | false
  // As much of the piece as may stay, corrected ahead of its expansions.
  corrected       | false          | false
}

// Returns a piece with the same head as this one and `raw` after that, which reads as `reading`.
pub fn Piece.stand_in(self, kind: StandIn, take raw: List<Char>, take reading: Reading) -> Piece {
  Piece {
    lead: @lead,
    rest: if kind.has_rest { @rest } else { [] },
    start_mode: @start_mode,
    divider: if kind.has_rest { @divider } else { none },
    has_part_before_tail: kind.has_rest and @has_part_before_tail,
    back_size: if kind.has_back { reading.text.size - @front().size } else { 0 },
    keepable_size: if kind.has_back { @keepable_size } else { raw.size },
    raw,
    reading,
  }
}

// A place in a word: after `raw_size` typed characters, and `text_size` unquoted ones.
data Cut { raw_size: Size = 0, text_size: Size = 0, mode: Mode = :bare }

// Where a piece may start, from left to right, and where it ends, before any `divider`.
data Bounds { starts: List<Cut>, end: Cut, divider: Char? = none }

// Returns the longest piece at the caret that some candidate matches, or else the shortest. If it
// `is_split`, its text after the caret is its back.
pub fn Piece.at_caret(
  quoting: Quoting,
  dividers: [Char],
  line: Line,
  word: Word,
  case: Case,
  candidates: [Candidate],
  is_split: Bool = false,
) -> Piece {
  proved require word.is_whole(quoting) and word.holds_caret(quoting, line)
  claim result.is_sound(quoting) and result.is_in(quoting, word)

  spec division =
    Division.of(quoting, dividers, line, word, unread.coverage(quoting, word.lead, word.raw))

  claim division.has_piece(result, case, candidates)
  claim text_without_tail(quoting, dividers, line, word)
    == parse(quoting, result.lead).text + result.reading.text
  claim if is_split {
    parse(quoting, result.lead).text.size + result.front().size == word.front_size
  } else {
    result.back_size == 0
  }

  claim if result.back_size == 0 {
    result.keepable_size == result.raw.size
  } else {
    result.lead.size + result.keepable_size <= line.before.size
  }

  claim if result.has_part_before_tail {
    unread.coverage(quoting, result.lead, result.raw).has(true)
  }

  Bounds { starts, end, divider } = Bounds.find(quoting, dividers, line, word)
  text = word.reading.text[..end.text_size]
  front = if is_split { text[..word.front_size] } else { text }
  back = text[front.size..]
  prove every cut in starts { cut.text_size <= word.front_size } by {
    words.is_in_front(quoting, line, word, cut.raw_size)
  }

  offsets = starts.map(cut => cut.text_size)
  start = starts[matching.first_start(case, front, back, offsets, candidates)]
  lead = word.lead + word.raw[..start.raw_size]
  raw = word.raw[start.raw_size..end.raw_size]
  has_part_before_tail = divider is not none and unread.coverage(quoting, lead, raw).has(true)
  keepable_size = if back.is_empty() {
    raw.size
  } else {
    unread.safe_sizes(quoting, lead, line.before[lead.size..])[line.before.size - lead.size]
  }

  prove parse(quoting, lead).text + front[start.text_size..] == front
  prove text[start.text_size..][..front.size - start.text_size] == front[start.text_size..]
  prove text[start.text_size..][front.size - start.text_size..] == back
  prove every cut in starts {
    if matching.has_match(case, front[cut.text_size..], back, candidates) {
      start.text_size <= cut.text_size
        and matching.has_match(case, front[start.text_size..], back, candidates)
    }
  }

  Piece {
    lead,
    raw,
    rest: word.raw[end.raw_size..] + word.rest,
    reading: Reading { mode: end.mode, text: text[start.text_size..] },
    start_mode: start.mode,
    divider,
    has_part_before_tail,
    back_size: back.size,
    keepable_size,
  }
}

// Returns what the head and the piece read as together.
pub fn text_without_tail(quoting: Quoting, dividers: [Char], line: Line, word: Word) -> List<Char> {
  proved require word.is_whole(quoting)

  word.reading.text[..Bounds.find(quoting, dividers, line, word).end.text_size]
}

fn Bounds.find(quoting: Quoting, dividers: [Char], line: Line, word: Word) -> Bounds {
  proved require word.is_whole(quoting)
  claim are_starts(quoting, word, result.starts, result.end)
  claim result.end.is_end(quoting, word, result.divider)

  spec division =
    Division.of(quoting, dividers, line, word, unread.coverage(quoting, word.lead, word.raw))

  claim are_all_starts(division, result.starts, word.raw.size)
  claim division.ends_at(result.end.raw_size, result.divider)

  var starts: List<Cut> = [Cut {}]
  word_end = Cut.after(word.raw.size, word.reading)
  if dividers.is_empty() { return Bounds { starts, end: word_end } }

  is_unread = unread.coverage(quoting, word.lead, word.raw)
  var reading = Reading {}, here = Cut {}, previous = Cut {}
  for index, char in word.raw {
    spec parsed = parse(quoting, word.lead + word.raw[..index])

    invariant reading.mode == parsed.mode and reading.text == parsed.text
    invariant here.raw_size == index and here.is_in(quoting, word)
    invariant previous.raw_size == max(index - 1, 0) and previous.is_in(quoting, word)
    invariant are_starts(quoting, word, starts, here)
    invariant here.mode is :bare | :quoted(_) or are_starts(quoting, word, starts, previous)
    invariant are_all_starts(division, starts, index)
    invariant division.has_no_tail_before(index)

    proof reader.breaks_only_grow(quoting, word.lead, word.raw, index + 1)
    proof reader.parse_at(quoting, word.lead, word.raw, index)
    proof reader.text_only_grows(quoting, word.lead, word.raw, index + 1)
    proof if index > 0 { reader.parse_at(quoting, word.lead, word.raw, index - 1) }
    effect = reading.advance(quoting, char)
    next = Cut.after(index + 1, reading)
    is_text = effect is :add | :add_after(_)
    if is_text and is_divider(quoting, dividers, char) and not is_unread[index] {
      if word.lead.size + index >= line.before.size {
        // An escape goes with its divider, but one that turns out to be ordinary ends the piece.
        is_escaped = effect is :add and here.mode is :after_escape | :after_quoted_escape(_)
        end = if is_escaped { previous } else { Cut { ..here, text_size: next.text_size - 1 } }
        return Bounds { starts, end, divider: char }
      }

      starts.push(next)
    }

    previous = here
    here = next
  }

  Bounds { starts, end: word_end }
}

fn Cut.after(raw_size: Size, reading: Reading) -> Cut {
  Cut { raw_size, text_size: reading.text.size, mode: reading.mode }
}

// A character that has a role in the conventions doesn't divide words, even if the caller lists it.
pub fn is_divider(quoting: Quoting, dividers: [Char], char: Char) -> Bool {
  dividers.has(char) and not quoting.needs_protection(char)
}

// Whether the piece is within one word, and reads as it says.
internal spec fn Piece.is_sound(self, quoting: Quoting) -> Bool {
  head = parse(quoting, @lead)
  parsed = parse(quoting, @lead + @raw)
  head.mode == @start_mode
    and @start_mode is :bare | :quoted(_)
    and parsed.breaks == head.breaks
    and parsed.mode == @reading.mode
    and ends_as(quoting, parsed, head.text + @reading.text, @rest, @divider)
}

// Whether what has been parsed reads as `text`, when `rest` follows it. That has to end the word,
// or else to begin with the divider and any escape on it.
spec fn ends_as(
  quoting: Quoting,
  parsed: Parsed,
  text: [Char],
  rest: [Char],
  divider: Char?,
) -> Bool {
  opaque

  char = divider else return parsed.text == text and words.can_follow(quoting, parsed.mode, rest)
  if quoting.needs_protection(char) or rest.size == 0 { return false }
  next = reader.step(quoting, parsed.mode, rest[0])
  match parsed.mode {
    :after_escape => false
    :after_quoted_escape(_) => {
      rest[0] == char and next.effect is :add_after(escape) and parsed.text + [escape] == text
    }
    :bare | :quoted(_) | :after_quote(_) => {
      is_escaped = next.mode is :after_escape | :after_quoted_escape(_)
        and rest.get(1) == char
        and reader.step(quoting, next.mode, char).effect is :add
      parsed.text == text and (rest[0] == char or is_escaped)
    }
  }
}

// Whether this is `piece` with all but its last `size` typed characters changed, and those read as
// they did.
internal spec fn Piece.ends_like(self, quoting: Quoting, piece: Piece, size: Int) -> Bool {
  opaque

  claim if result {
    @has_place_of(piece) and 1 <= size <= min(@raw.size, piece.raw.size)
  }

  if size < 1 or size > min(@raw.size, piece.raw.size) { return false }
  ending = piece.raw[piece.raw.size - size..]
  was = piece.lead + piece.raw[..piece.raw.size - size]
  now = @lead + @raw[..@raw.size - size]
  skipped = parse(quoting, was).text.size
  @has_place_of(piece)
    and @raw[@raw.size - size..] == ending
    and reader.goes_on_alike(quoting, was, now, ending[..1])
    and parse(quoting, was).breaks == parse(quoting, piece.lead).breaks
    and skipped <= parse(quoting, piece.lead).text.size + piece.reading.text.size
    and parse(quoting, @lead).text + @reading.text
      == parse(quoting, now).text
        + (parse(quoting, piece.lead).text + piece.reading.text)[skipped..]
}

// Whether this has the same line around it as `piece`, and starts and ends in the same quotes.
internal spec fn Piece.has_place_of(self, piece: Piece) -> Bool {
  @lead == piece.lead
    and @rest == piece.rest
    and @divider == piece.divider
    and @start_mode == piece.start_mode
    and @reading.mode == piece.reading.mode
}

internal proof fn sound_if_it_ends_like(quoting: Quoting, filled: Piece, piece: Piece, size: Int) {
  require piece.is_sound(quoting) and filled.ends_like(quoting, piece, size)
  claim filled.is_sound(quoting)

  ending = piece.raw[piece.raw.size - size..]
  was = piece.lead + piece.raw[..piece.raw.size - size]
  now = filled.lead + filled.raw[..filled.raw.size - size]
  reader.stays_alike(quoting, was, now, ending, size)
  prove was + ending[..size] == piece.lead + piece.raw
  prove now + ending[..size] == filled.lead + filled.raw
}

// Whether the piece is in this word, and loses none of its line.
internal spec fn Piece.is_in(self, quoting: Quoting, word: Word) -> Bool {
  @lead + @raw + @rest == word.lead + word.raw + word.rest
    and word.lead.is_prefix_of(@lead)
    and parse(quoting, @lead).breaks == parse(quoting, word.lead).breaks
}

spec fn Cut.is_in(self, quoting: Quoting, word: Word) -> Bool {
  if @raw_size > word.raw.size or @text_size > word.reading.text.size { return false }
  parsed = parse(quoting, word.lead + word.raw[..@raw_size])
  parsed.mode == @mode
    and parsed.text == word.reading.text[..@text_size]
    and parsed.breaks == parse(quoting, word.lead).breaks
}

spec fn Cut.is_end(self, quoting: Quoting, word: Word, divider: Char?) -> Bool {
  opaque

  if @raw_size > word.raw.size or @text_size > word.reading.text.size { return false }
  parsed = parse(quoting, word.lead + word.raw[..@raw_size])
  rest = word.raw[@raw_size..] + word.rest
  parsed.mode == @mode
    and parsed.breaks == parse(quoting, word.lead).breaks
    and ends_as(quoting, parsed, word.reading.text[..@text_size], rest, divider)
}

// Whether a piece could run from each of `starts` to `end`.
spec fn are_starts(quoting: Quoting, word: Word, starts: [Cut], end: Cut) -> Bool {
  opaque

  starts.size > 0
    and (every i in 0..starts.size, j in i..starts.size {
      starts[i].text_size <= starts[j].text_size
    })
    and every cut in starts {
      cut.is_in(quoting, word)
        and cut.mode is :bare | :quoted(_)
        and cut.raw_size <= end.raw_size
        and cut.text_size <= end.text_size
    }
}

// Whether these are all the places where a piece may start, within `limit` typed characters.
spec fn are_all_starts(division: Division, starts: [Cut], limit: Int) -> Bool {
  opaque

  (every cut in starts { division.can_start_at(cut.raw_size) }) and every size in 0..=limit {
    if division.can_start_at(size) {
      any cut in starts { cut.raw_size == size }
    }
  }
}

// The next typed character is read in the usual way, and doesn't end the word.
internal proof fn stays_in_word(quoting: Quoting, piece: Piece, index: Int) {
  require piece.is_sound(quoting) and 0 <= index < piece.raw.size

  spec head = parse(quoting, piece.lead)
  spec was = parse(quoting, piece.lead + piece.raw[..index])
  spec now = parse(quoting, piece.lead + piece.raw[..index + 1])

  claim now == reader.parse_next(quoting, was, piece.raw[index])
  claim was.breaks == head.breaks and now.breaks == head.breaks
  claim head.text.size <= was.text.size
    and now.text.size <= parse(quoting, piece.lead + piece.raw).text.size

  reader.breaks_only_grow(quoting, piece.lead, piece.raw[..index], 0)
  reader.text_only_grows(quoting, piece.lead, piece.raw[..index], 0)
  reader.text_only_grows(quoting, piece.lead, piece.raw, index + 1)
}

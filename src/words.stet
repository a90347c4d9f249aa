// Finds the word at the caret.

import ./conventions { Quoting }
import ./lines { Line }
import ./reader { Mode, Reading, parse }

// A line, split around one word. `raw` is the word as it was typed, and `reading` is what it means.
pub type Word {
  internal readonly lead: List<Char>,
  internal readonly raw: List<Char>,
  internal readonly rest: List<Char>,
  internal readonly reading: Reading,
  // How many characters of its unquoted text are spelled wholly before the caret.
  internal readonly front_size: Size,
}

// Returns the word that the caret is in or touches, which is empty if there isn't one.
pub fn Word.at_caret(line: Line, quoting: Quoting) -> Word {
  claim result.lead + result.raw + result.rest == line.before + line.after
  claim result.lead.size <= line.before.size and result.rest.size <= line.after.size
  claim result.is_whole(quoting) and is_lead_of(quoting, result.lead, line.before)
  claim is_word_end(quoting, line, line.after.size - result.rest.size)
  claim result.holds_caret(quoting, line)
  claim if is_at_word_end(quoting, line) { result.reading.text == parse(quoting, line.before).text }

  // Tab drops an unfinished escape, so one that's after the caret is never cut off from what
  // follows it.
  claim if result.reading.mode is :after_escape | :after_quoted_escape(_) {
    result.rest.size == 0 or result.rest.size == line.after.size
  }

  var reading = Reading {}, start = 0
  for index, char in line.before {
    spec parsed = parse(quoting, line.before[..index])

    invariant reading.mode == parsed.mode and reading.text == parsed.text
    invariant 0 <= start <= index and is_between_words(quoting, line.before[..start])
    invariant parse(quoting, line.before[..start]).breaks == parsed.breaks
    invariant start == 0 or parse(quoting, line.before[..start - 1]).breaks < parsed.breaks

    if reading.advance(quoting, char) is :end_word { start = index + 1 }
  }

  ending = line.after[..ending_size(quoting, line, reading.mode)]

  // The reader only adds an ordinary escape character once it has seen what follows.
  has_ordinary_escape = ending.first() is some(next)
    and reader.step(quoting, reading.mode, next).effect is :add_after(_) | :add_only(_)
  front_size = reading.text.size + if has_ordinary_escape { 1 } else { 0 }

  for index, char in ending {
    spec parsed = parse(quoting, line.before + ending[..index])

    invariant reading.mode == parsed.mode and reading.text == parsed.text

    _ = reading.advance(quoting, char)
  }

  Word {
    lead: line.before[..start],
    raw: line.before[start..] + ending,
    rest: line.after[ending.size..],
    reading,
    front_size,
  }
}

// Returns how many of the characters after the caret belong to its word.
fn ending_size(quoting: Quoting, line: Line, at_caret: Mode) -> Int {
  proved require at_caret == parse(quoting, line.before).mode
  claim 0 <= result <= line.after.size
  claim is_word_end(quoting, line, result)

  spec so_far = parse(quoting, line.before)
  spec whole = parse(quoting, line.before + line.after[..result])

  claim whole.breaks == so_far.breaks and can_follow(quoting, whole.mode, line.after[result..])
  claim if is_at_word_end(quoting, line) { whole.text == so_far.text }

  after = line.after

  // A quote that's never closed is still being typed, and mustn't swallow the words that follow.
  is_left_open = at_caret.open_quote() is some(mark) and not after.has(mark)

  var mode = at_caret
  for index, char in after {
    spec parsed = parse(quoting, line.before + after[..index])

    invariant mode == parsed.mode and parsed.breaks == so_far.breaks
    invariant if is_left_open {
      mode.open_quote() == at_caret.open_quote() and has_no_stop_before(quoting, line, index)
    }

    invariant if is_at_word_end(quoting, line) {
      parsed.text == so_far.text
        and (index == 0 or (index == 1 and at_caret is :quoted(_) and mode is :after_quote(_)))
    }

    proof reader.parse_at(quoting, line.before, after, index)

    // An escape just before the caret may still be being typed, unless it continues the line.
    is_escaped = mode is :after_quoted_escape(_) and (index > 0 or quoting.is_joined(char))
    if is_left_open and quoting.is_break(char) and not is_escaped { return index }

    next = reader.step(quoting, mode, char)
    if next.effect is :end_word { return index }
    mode = next.mode
  }

  after.size
}

// Returns the word without its quoting. With no dividers, candidates are matched against this.
pub fn Word.text(self) -> Text { Text.from_chars(@reading.text) }

// Returns as much of that text as is spelled wholly before the caret, for finding candidates.
pub fn Word.text_before_caret(self) -> Text { Text.from_chars(@reading.text[..@front_size]) }

// Returns the byte offset at which the word starts, including any opening quote.
pub fn Word.start(self) -> Int { lines.utf8_size(@lead) }

// Returns the byte offset just past the word, including any closing quote.
pub fn Word.end(self) -> Int { @start() + lines.utf8_size(@raw) }

// Whether this is exactly one word: it starts where a word can, and no break comes before its end.
internal spec fn Word.is_whole(self, quoting: Quoting) -> Bool {
  parsed = parse(quoting, @lead + @raw)
  is_between_words(quoting, @lead)
    and parsed.breaks == parse(quoting, @lead).breaks
    and parsed.mode == @reading.mode
    and parsed.text == @reading.text
    and can_follow(quoting, @reading.mode, @rest)
}

// Whether this line's caret is in the word, and its front is all that's spelled before that.
internal spec fn Word.holds_caret(self, quoting: Quoting, line: Line) -> Bool {
  opaque

  caret = line.before.size - @lead.size
  if caret < 0 or caret > @raw.size { return false }
  parsed = parse(quoting, line.before)
  has_ordinary_escape = @raw.get(caret) is some(next)
    and reader.step(quoting, parsed.mode, next).effect is :add_after(_) | :add_only(_)
  line.before == @lead + @raw[..caret]
    and @front_size == parsed.text.size + if has_ordinary_escape { 1 } else { 0 }
}

// What's typed before the caret reads as part of the front.
internal proof fn is_in_front(quoting: Quoting, line: Line, word: Word, size: Int) {
  require word.is_whole(quoting) and word.holds_caret(quoting, line)
  require size == 0 or 0 <= size <= line.before.size - word.lead.size
  claim size <= word.raw.size
    and parse(quoting, word.lead + word.raw[..size]).text.size <= word.front_size

  caret = line.before.size - word.lead.size
  reader.breaks_only_grow(quoting, word.lead, word.raw[..caret], size)
  reader.breaks_only_grow(quoting, word.lead, word.raw[..size], 0)
  reader.text_only_grows(quoting, word.lead, word.raw[..caret], size)
}

internal spec fn is_between_words(quoting: Quoting, lead: [Char]) -> Bool {
  parse(quoting, lead).mode is :bare and parse(quoting, lead).text.size == 0
}

// Whether `lead` is all of `chars` up to and including their last unprotected break.
internal spec fn is_lead_of(quoting: Quoting, lead: [Char], chars: [Char]) -> Bool {
  breaks = parse(quoting, chars).breaks
  lead.is_prefix_of(chars)
    and parse(quoting, lead).breaks == breaks
    and (lead.size == 0 or parse(quoting, lead[..lead.size - 1]).breaks < breaks)
}

internal proof fn has_one_start(quoting: Quoting, chars: [Char], a: [Char], b: [Char]) {
  require is_lead_of(quoting, a, chars) and is_lead_of(quoting, b, chars)
  claim a == b

  if a.size < b.size {
    reader.breaks_only_grow(quoting, [], b[..b.size - 1], a.size)
  }

  if b.size < a.size {
    reader.breaks_only_grow(quoting, [], a[..a.size - 1], b.size)
  }
}

// Whether a word ends at the start of `rest`, which mustn't go on to close the word's quote.
internal spec fn can_follow(quoting: Quoting, mode: Mode, rest: [Char]) -> Bool {
  (rest.size == 0 or quoting.is_break(rest[0]))
    and not (mode.open_quote() is some(mark) and rest.has(mark))
}

// Whether the caret's word can stop `size` characters after it. That takes an unprotected break, or
// in a quote whose mark doesn't come again, the first break that isn't escaped.
internal spec fn is_word_end(quoting: Quoting, line: Line, size: Int) -> Bool {
  if size < 0 or size > line.after.size { return false }
  ending = line.after[..size]
  if parse(quoting, line.before).mode.open_quote() is some(mark) and not line.after.has(mark) {
    return has_no_stop_before(quoting, line, size)
      and (size == line.after.size or stops_open_quote(quoting, line, size))
  }

  next = line.after.get(size) else return true
  reader.step(quoting, parse(quoting, line.before + ending).mode, next).effect is :end_word
}

spec fn has_no_stop_before(quoting: Quoting, line: Line, size: Int) -> Bool {
  every index in 0..size { not stops_open_quote(quoting, line, index) }
}

// An escape before the caret only counts if it joins two lines.
spec fn stops_open_quote(quoting: Quoting, line: Line, index: Int) -> Bool {
  char = line.after.get(index) else return false
  follows_escape = parse(quoting, line.before + line.after[..index]).mode is :after_quoted_escape(_)
  quoting.is_break(char) and (not follows_escape or (index == 0 and not quoting.is_joined(char)))
}

// Whether the caret has none of its word after it, apart from a closing quote.
internal spec fn is_at_word_end(quoting: Quoting, line: Line) -> Bool {
  mode = parse(quoting, line.before).mode
  match mode {
    :quoted(mark) if line.after.first() == mark => can_follow(quoting, :bare, line.after[1..])
    :quoted(_) | :bare | :after_quote(_) => can_follow(quoting, mode, line.after)
    :after_escape | :after_quoted_escape(_) => false
  }
}

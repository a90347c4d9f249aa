// Rewrites a word so that it reads as some other text, in the quoting style that the person began.
//
// Throughout, a `quote` is the mark of an open quote, or none outside quotes.

import ./conventions { Quoting }
import ./lines { Line }
import ./reader { Reading }
import ./words { Word }

// Returns the line with the word changed to `text`, its quote closed and the caret after it.
pub fn finish(quoting: Quoting, word: Word, text: [Char]) -> Line {
  draft = respell(quoting, word, text)
  Line { before: draft.chars + marks(draft.quote), after: word.rest }
}

// Returns the line with the word changed to `text`, ready for more to be typed. A quote that the
// person left open is theirs to close. Any other is closed just after the caret.
pub fn extend(quoting: Quoting, word: Word, text: [Char]) -> Line {
  draft = respell(quoting, word, text)
  is_left_open = word.reading.mode.open_quote() is not none
  Line {
    before: draft.chars,
    after: if is_left_open { word.rest } else { marks(draft.quote) + word.rest },
  }
}

// The line up to the end of the rewritten word, without a closing quote.
data Draft { chars: List<Char>, quote: Char? }

fn respell(quoting: Quoting, word: Word, text: [Char]) -> Draft {
  var kept = keepable(quoting, word.raw, text), quote = style_of(word)
  if quote is none and (text.is_empty() or not can_go_bare(quoting, text[kept.text_size..])) {
    quote = quoting.default_quote()
    if not must_stay_bare(quoting, word.raw[..kept.raw_size]) { kept = Kept {} }
  }

  var chars = word.lead + word.raw[..kept.raw_size]
  if kept.quote != quote { chars += marks(kept.quote) + marks(quote) }
  for char in text[kept.text_size..] { chars += spell(quoting, quote, char) }
  Draft { chars, quote }
}

// The person's style is the quote that their word ends in, whether or not they've closed it.
fn style_of(word: Word) -> Char? {
  if word.reading.mode is :after_quote(mark) { mark } else { word.reading.mode.open_quote() }
}

// The first `raw_size` typed characters read as the first `text_size` of the new text.
data Kept { raw_size: Size = 0, text_size: Size = 0, quote: Char? = none }

// Finds how much of what was typed can stay as it is. That never ends with an unfinished escape,
// which would capture the next character, or with a closing quote, which has to move.
fn keepable(quoting: Quoting, raw: [Char], text: [Char]) -> Kept {
  var reading = Reading {}, kept = Kept {}
  for index, char in raw {
    _ = reading.advance(quoting, char)
    size = reading.text.size
    if size > text.size or reading.text[kept.text_size..] != text[kept.text_size..size] { break }
    if reading.mode is :bare | :quoted(_) {
      kept = Kept { raw_size: index + 1, text_size: size, quote: reading.mode.open_quote() }
    }
  }

  kept
}

fn can_go_bare(quoting: Quoting, text: [Char]) -> Bool {
  text.all(char => {
    not quoting.needs_protection(char)
      or (quoting.escape is not none and not quoting.is_joined(char))
  })
}

// A new quote looks best around the whole word, but that would stop a typed ~/ or $HOME from being
// expanded. It still can't open directly after a special character, since bash gives $' a meaning.
fn must_stay_bare(quoting: Quoting, typed: [Char]) -> Bool {
  last = typed.last() else return false
  not quoting.is_special(last) and typed.any(char => quoting.is_special(char))
}

// Returns what to type for one character, leaving the same quote open afterward.
fn spell(quoting: Quoting, quote: Char?, char: Char) -> List<Char> {
  mark = quote else {
    return if quoting.needs_protection(char) { [escape_of(quoting), char] } else { [char] }
  }

  if quoting.is_joined(char) { return [char] }
  if quoting.escapes_inside(mark, char) { return [escape_of(quoting), char] }
  if char == mark and quoting.is_doubled(mark) { return [mark, mark] }
  if char == mark or quoting.excludes(mark, char) { return [mark, escape_of(quoting), char, mark] }
  [char]
}

fn escape_of(quoting: Quoting) -> Char {
  quoting.escape else panic("conventions that need an escape character have one")
}

fn marks(quote: Char?) -> List<Char> {
  if quote is some(mark) { [mark] } else { [] }
}

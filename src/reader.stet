// Removes quoting, one character at a time. `step` defines what a word reads back as.

import ./conventions { Quoting }

// Where the reader is. Each Char is a quote's mark.
pub type Mode = bare | after_escape | quoted(Char) | after_quoted_escape(Char) | after_quote(Char)

// Returns the mark of the quote that the reader is inside.
pub fn Mode.open_quote(self) -> Char? {
  match self {
    :quoted(mark) | :after_quoted_escape(mark) => mark
    :bare | :after_escape | :after_quote(_) => none
  }
}

// What one character does to the word that's being read. Each Char is an escape character that has
// turned out to be ordinary.
pub type Effect = nothing | add | add_after(Char) | add_only(Char) | end_word

pub data Step { mode: Mode, effect: Effect = :nothing }

pub fn step(quoting: Quoting, mode: Mode, char: Char) -> Step {
  match mode {
    :after_quote(mark) if char == mark and quoting.is_doubled(mark) => {
      Step { mode: :quoted(mark), effect: :add }
    }
    :bare | :after_quote(_) => {
      if quoting.is_break(char) { return Step { mode: :bare, effect: :end_word } }
      if quoting.is_mark(char) { return Step { mode: :quoted(char) } }
      if quoting.escape == char { return Step { mode: :after_escape } }
      Step { mode: :bare, effect: :add }
    }
    :after_escape => {
      Step { mode: :bare, effect: if quoting.is_joined(char) { :nothing } else { :add } }
    }
    :quoted(mark) => {
      if char == mark { return Step { mode: :after_quote(mark) } }
      if quoting.escape == char and quoting.escapes_inside(mark, char) {
        return Step { mode: :after_quoted_escape(mark) }
      }

      Step { mode, effect: :add }
    }
    :after_quoted_escape(mark) => {
      if quoting.is_joined(char) { return Step { mode: :quoted(mark) } }
      if quoting.escape is some(escape) and not quoting.escapes_inside(mark, char) {
        // The escape was ordinary, so it doesn't stop a mark from closing the quote.
        if char == mark {
          return Step { mode: :after_quote(mark), effect: :add_only(escape) }
        }

        return Step { mode: :quoted(mark), effect: :add_after(escape) }
      }

      Step { mode: :quoted(mark), effect: :add }
    }
  }
}

// The state after part of a line. `text` is its last word so far, without the quoting.
pub data Reading { mode: Mode = :bare, text: List<Char> = [] }

pub fn Reading.advance(edit self, quoting: Quoting, char: Char) -> Effect {
  spec expected = step(quoting, old @mode, char)

  claim result == expected.effect and @mode == expected.mode
  claim @text == applied(old @text, expected.effect, char)

  next = step(quoting, @mode, char)
  @mode = next.mode
  match next.effect {
    :nothing => {}
    :add => @text.push(char)
    :add_after(escape) => @text.extend([escape, char])
    :add_only(escape) => @text.push(escape)
    :end_word => @text.clear()
  }

  next.effect
}

// The claims about quoting are written in terms of these definitions.

// Like a Reading, but it also counts the unquoted breaks that have been passed.
pub spec data Parsed { mode: Mode, text: List<Char>, breaks: Int }

// What `chars` mean, when they're read from the start of a line.
pub spec fn parse(quoting: Quoting, chars: [Char]) -> Parsed {
  claim has_real_mark(quoting, result.mode)

  last = chars.last() else return Parsed { mode: :bare, text: [], breaks: 0 }
  parse_next(quoting, parse(quoting, chars[..chars.size - 1]), last)
}

pub spec fn parse_next(quoting: Quoting, parsed: Parsed, char: Char) -> Parsed {
  next = step(quoting, parsed.mode, char)
  Parsed {
    mode: next.mode,
    text: applied(parsed.text, next.effect, char),
    breaks: parsed.breaks + if next.effect is :end_word { 1 } else { 0 },
  }
}

pub spec fn applied(text: [Char], effect: Effect, char: Char) -> [Char] {
  match effect {
    :nothing => text
    :add => text + [char]
    :add_after(escape) => text + [escape, char]
    :add_only(escape) => text + [escape]
    :end_word => []
  }
}

pub spec fn has_real_mark(quoting: Quoting, mode: Mode) -> Bool {
  match mode {
    :quoted(mark) | :after_quoted_escape(mark) | :after_quote(mark) => quoting.is_mark(mark)
    :bare | :after_escape => true
  }
}

pub proof fn parse_at(quoting: Quoting, lead: [Char], chars: [Char], index: Int) {
  require 0 <= index < chars.size
  claim parse(quoting, lead + chars[..index + 1])
    == parse_next(quoting, parse(quoting, lead + chars[..index]), chars[index])
}

pub proof fn breaks_only_grow(quoting: Quoting, lead: [Char], chars: [Char], size: Int) {
  require 0 <= size <= chars.size
  decreases chars.size - size
  claim parse(quoting, lead + chars[..size]).breaks <= parse(quoting, lead + chars).breaks

  if size < chars.size { breaks_only_grow(quoting, lead, chars, size + 1) }
}

pub proof fn text_only_grows(quoting: Quoting, lead: [Char], chars: [Char], size: Int) {
  require 0 <= size <= chars.size
  require parse(quoting, lead + chars[..size]).breaks == parse(quoting, lead + chars).breaks
  decreases chars.size - size
  claim parse(quoting, lead + chars[..size]).text.is_prefix_of(parse(quoting, lead + chars).text)

  if size < chars.size {
    breaks_only_grow(quoting, lead, chars, size + 1)
    text_only_grows(quoting, lead, chars, size + 1)
  }
}

// Whether `more` does the same after `a` as after `b`: it ends in the same mode, passes the same
// breaks, and adds the same text.
pub spec fn goes_on_alike(quoting: Quoting, a: [Char], b: [Char], more: [Char]) -> Bool {
  was = parse(quoting, a + more)
  now = parse(quoting, b + more)
  start = parse(quoting, a)
  if now.mode != was.mode or now.breaks != was.breaks { return false }
  if was.breaks > start.breaks { return now.text == was.text }

  was.breaks == start.breaks
    and start.text.size <= was.text.size
    and now.text == parse(quoting, b).text + was.text[start.text.size..]
}

pub proof fn stays_alike(quoting: Quoting, a: [Char], b: [Char], more: [Char], size: Int) {
  require 1 <= size <= more.size and goes_on_alike(quoting, a, b, more[..1])
  decreases size
  claim goes_on_alike(quoting, a, b, more[..size])

  if size > 1 {
    stays_alike(quoting, a, b, more, size - 1)
    parse_at(quoting, a, more, size - 1)
    parse_at(quoting, b, more, size - 1)
  }
}

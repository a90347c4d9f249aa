// Rewrites a piece of a word to read as some other text, in the quoting style that the person
// began.
//
// Throughout, a `quote` is the mark of an open quote, or none outside quotes. A text that
// `is_literal` is written as if no character were meant to expand.

import ./conventions { Quoting }
import ./corrections
import ./expansion_lemmas { is_state_after }
import ./expansion_rules
import ./expansions { Expansion }
import ./lines { Line }
import ./pieces { Piece }
import ./protection { is_protected, makes_no_new_syntax }
import ./reader { Reading, parse }
import ./spellings {
  add_char, can_go_bare, is_inside, is_settled_in, marks, spell, spells, switch_quote,
}
import ./styles { adds_in }
import ./surroundings
import ./syntax { begins_expansion }
import ./unread
import ./words

// Returns the line with the piece changed to `text`, and the caret after it. Its quote is closed,
// unless the tail is inside that.
pub fn finish(quoting: Quoting, piece: Piece, text: [Char], is_literal: Bool) -> Line {
  proved require piece.is_sound(quoting)
  claim is_finished_as(quoting, piece, result, text, is_literal)
  claim surroundings.are_kept(quoting, piece, result)

  draft = Draft.of(quoting, piece, text, is_literal)
  holds_tail = piece.has_tail() and piece.reading.mode.open_quote() is not none
  before = draft.chars + if holds_tail { [] } else { marks(draft.quote) }
  proof surroundings.kept_if_quote_is(quoting, piece, before)
  Line { before, after: piece.rest }
}

// Returns the line with the piece changed to `text`, ready for more to be typed. A quote that the
// person left open is theirs to close. Any other is closed just after the caret.
pub fn extend(quoting: Quoting, piece: Piece, text: [Char], is_literal: Bool) -> Line {
  proved require piece.is_sound(quoting)
  claim is_rewritten_as(quoting, piece, result, text, is_literal)
  claim surroundings.are_kept(quoting, piece, result)

  draft = Draft.of(quoting, piece, text, is_literal)
  is_left_open = piece.reading.mode.open_quote() is not none
  closing = if is_left_open { [] } else { marks(draft.quote) }
  proof surroundings.kept_if_quote_is(quoting, piece, draft.chars + closing)
  Line { before: draft.chars, after: closing + piece.rest }
}

// The line up to the end of the rewritten piece, without a closing quote.
data Draft { chars: List<Char>, quote: Char? }

// An unread part that's kept halfway can lose its end, as "${a}" does when Tab puts a { in it. The
// tail would then be inside it, so the part is quoted after all.
fn Draft.of(quoting: Quoting, piece: Piece, text: [Char], is_literal: Bool) -> Draft {
  proved require piece.is_sound(quoting)

  draft = respell(quoting, piece, text, is_literal)
  hides_tail = piece.has_part_before_tail and unread.ends_in_part(quoting, draft.chars)
  if hides_tail { respell(quoting, piece, text, true) } else { draft }
}

fn respell(quoting: Quoting, piece: Piece, text: [Char], is_literal: Bool) -> Draft {
  proved require piece.is_sound(quoting)
  claim spells(quoting, piece.lead, result.chars, text)
  claim is_inside(parse(quoting, result.chars).mode, result.quote)
  claim if piece.reading.mode.open_quote() is some(mark) { result.quote == mark }
  claim adds_in(quoting, piece, result.chars, result.quote)
  claim styles.keeps_typing(quoting, piece, result.chars, text, is_literal)
  claim is_literal or expansion_rules.keeps_ended_names(quoting, piece, result.chars, text)
  claim is_protected(quoting, piece, result.chars, is_literal)
  claim makes_no_new_syntax(quoting, piece, result.chars)
  claim result.quote == styles.ending_quote(piece.reading.mode)
    or (styles.needs_new_quote(quoting, piece, text)
      and result.quote == styles.new_quote(quoting, piece))

  var quote = style_of(piece)
  var start = Start.of(quoting, piece, text, quote, is_literal)
  fits_bare = text[start.text_size..].all(char => can_go_bare(quoting, char))
  if quote is none and (text.is_empty() or not fits_bare) {
    quote = last_quote(quoting, piece) else quoting.default_quote()
    start = Start.of(quoting, piece, text, quote, is_literal)
    if is_literal or not must_stay_bare(quoting, start.chars[piece.lead.size..]) {
      start = Start { chars: piece.lead, text_size: 0, quote: piece.start_mode.open_quote() }
    }
  }

  var chars = take start.chars
  switch_quote(quoting, edit chars, start.quote, quote)
  for index in start.text_size..text.size {
    // This is why the piece reads back: after each character, it reads as that much of the text.
    invariant spells(quoting, piece.lead, chars, text[..index])
    invariant makes_no_new_syntax(quoting, piece, chars)
    invariant if begins_expansion(quoting, piece, chars) and index < text.size {
      not quoting.needs_protection(text[index])
    }

    add_char(quoting, edit chars, quote, text[index])
  }

  Draft { chars, quote }
}

// The person's style is the quote that their piece ends in, whether or not they've closed it.
fn style_of(piece: Piece) -> Char? {
  if piece.reading.mode is :after_quote(mark) { mark } else { piece.reading.mode.open_quote() }
}

// Returns the last quote that the person used anywhere in their piece.
fn last_quote(quoting: Quoting, piece: Piece) -> Char? {
  proved require piece.is_sound(quoting)
  claim result == styles.last_used(quoting, piece.lead, piece.raw)
  claim if result is some(mark) { quoting.is_mark(mark) }

  var mode = piece.start_mode, quote = piece.start_mode.open_quote()
  for index, char in piece.raw {
    invariant mode == parse(quoting, piece.lead + piece.raw[..index]).mode
    invariant quote == styles.last_used(quoting, piece.lead, piece.raw[..index])

    proof reader.parse_at(quoting, piece.lead, piece.raw, index)
    mode = reader.step(quoting, mode, char).mode
    quote = mode.open_quote() else quote
  }

  quote
}

// The line as far as it keeps the quoting that was typed. That reads as the first `text_size`
// characters of the new text.
data Start { chars: List<Char>, text_size: Size, quote: Char? }

// Returns what can stay if the rest is written in `quote`. What was typed is only corrected where
// it stands if that saves an expansion.
fn Start.of(quoting: Quoting, piece: Piece, text: [Char], quote: Char?, is_literal: Bool) -> Start {
  proved require piece.is_sound(quoting)
  claim result.is_right(quoting, piece, text, is_literal)
  claim every style: Char? { adds_in(quoting, piece, result.chars, style) }
  claim if begins_expansion(quoting, piece, result.chars) {
    result.quote == quote
      and not (text.get(result.text_size) is some(next) and quoting.needs_protection(next))
  }

  claim if quote == styles.ending_quote(piece.reading.mode) {
    styles.keeps_typing(quoting, piece, result.chars, text, is_literal)
  }

  claim is_literal or expansion_rules.keeps_ended_names(quoting, piece, result.chars, text)

  if not is_literal and corrections.apply(quoting, piece, text) is some(corrected) {
    kept = keepable(quoting, corrected, text, quote, false)
    if kept.has_expansion {
      spec typed = piece.lead + corrected.raw[..kept.raw_size]
      proof corrections.safe_if_kept(quoting, piece, corrected, kept.raw_size)
      proof expansion_lemmas.alike_after_the_head(quoting, piece, corrected, typed)
      proof if kept.raw_size > 0 { pieces.stays_in_word(quoting, corrected, kept.raw_size - 1) }
      prove every size in 0..=piece.raw.size {
        if expansion_rules.is_past_names(quoting, piece, text, size) {
          expansion_rules.is_past_names(quoting, corrected, text, size)
            and (piece.lead + piece.raw[..size]).is_prefix_of(typed)
        }
      } by {
        if expansion_rules.is_past_names(quoting, piece, text, size) {
          corrections.past_the_same_names(quoting, piece, corrected, text, size)
        }
      }

      proof finishes_name(
        quoting,
        piece,
        typed,
        kept.quote,
        text[kept.text_size..][..kept.name_size],
        false,
      )
      return kept.as_start(piece, corrected.raw, text)
    }
  }

  kept = keepable(quoting, piece, text, quote, is_literal)
  spec typed = piece.lead + piece.raw[..kept.raw_size]
  proof finishes_name(
    quoting,
    piece,
    typed,
    kept.quote,
    text[kept.text_size..][..kept.name_size],
    is_literal,
  )
  kept.as_start(piece, piece.raw, text)
}

// The first `raw_size` typed characters read as the first `text_size` of the new text.
data Kept {
  raw_size: Size = 0,
  text_size: Size = 0,
  quote: Char? = none,
  expansion: Expansion = Expansion {},
  has_expansion: Bool = false,
  // How many more characters of the text finish a name, ahead of any change of quotes.
  name_size: Size = 0,
}

fn Kept.nothing(piece: Piece) -> Kept { Kept { quote: piece.start_mode.open_quote() } }

// `raw` is what was typed for the piece, with any corrections.
fn Kept.as_start(self, piece: Piece, raw: [Char], text: [Char]) -> Start {
  text_size = @text_size + @name_size
  chars = piece.lead + raw[..@raw_size] + text[@text_size..text_size]
  Start { chars, text_size, quote: @quote }
}

// Finds how much of what was typed can stay as it is, if the rest is written in `quote`. That never
// ends with an unfinished escape, which would capture the next character, or with a closing quote,
// which has to move.
fn keepable(quoting: Quoting, piece: Piece, text: [Char], quote: Char?, is_literal: Bool) -> Kept {
  proved require piece.is_sound(quoting)
  claim result.is_right(quoting, piece, text, is_literal)
  claim result.has_name_to_finish(quoting, text)
  claim if result.has_begun() { result.can_go_on(quoting, text, quote) }
  claim if styles.can_stay(quoting, piece, text, is_literal)
      and expansion_rules.fits_expansion(quoting, piece, text)
      and quote == styles.ending_quote(piece.reading.mode) {
    result.is_longest(quoting, piece, piece.raw.size)
  }

  claim every size in 0..=piece.raw.size {
    if not is_literal and expansion_rules.is_past_names(quoting, piece, text, size) {
      size <= result.raw_size
    }
  }

  var reading = Reading { mode: piece.start_mode }
  var expansion = Expansion {}

  // If Tab can't go on from inside an expansion, it goes back to before it and quotes all of it.
  var kept = Kept.nothing(piece), before_expansion = Kept.nothing(piece)
  for index, char in piece.raw {
    spec typed = piece.lead + piece.raw[..index]
    spec parsed = parse(quoting, typed)
    spec may_go_back = expansion.stage is not :outside
      or kept.expansion.stage is not :outside
      or expansion.brackets.are_open()
      or kept.expansion.brackets.are_open()

    invariant reading.mode == parsed.mode
      and parse(quoting, piece.lead).text + reading.text == parsed.text
    invariant parsed.breaks == parse(quoting, piece.lead).breaks and reading.text.is_prefix_of(text)
    invariant is_state_after(quoting, piece, typed, expansion)
    invariant is_protected(quoting, piece, typed, is_literal)
      and makes_no_new_syntax(quoting, piece, typed)
    invariant kept.is_right(quoting, piece, text, is_literal)
      and kept.is_longest(quoting, piece, index)
    invariant before_expansion.is_right(quoting, piece, text, is_literal)
      and not before_expansion.has_begun()
    invariant kept.name_size == 0 and before_expansion.name_size == 0
    invariant not kept.has_expansion or not protection.exposes_nothing(quoting, piece, typed)
    invariant if expansion.stage is :begun(_) {
      not protection.exposes_nothing(quoting, piece, typed)
    }

    invariant if expansion.stage is :in_name(_) | :after_name {
      kept.expansion.stage is :in_name(_) | :after_name and kept.text_size == reading.text.size
    }

    // It never goes back past a / that ended a name.
    invariant every size in 0..=index {
      if expansion_rules.is_past_names(quoting, piece, text, size) and may_go_back {
        size <= before_expansion.raw_size
      }
    }

    // The other three show that it never goes back in a piece that can stay.
    invariant if styles.can_stay(quoting, piece, text, is_literal)
        and (expansion.stage is :begun(_) or kept.has_begun()) {
      reading.mode is :bare | :quoted(_)
        and piece.raw.get(index) is some(next)
        and not quoting.is_mark(next)
        and quoting.escape != next
    }

    invariant match reading.mode {
      :after_escape => kept.quote is none or styles.escapes_after_quote(quoting, typed)
      else => kept.quote == styles.ending_quote(reading.mode)
    }

    invariant if styles.can_stay(quoting, piece, text, is_literal) and may_go_back {
      not styles.escapes_after_quote(quoting, piece.lead + piece.raw)
    }

    proof pieces.stays_in_word(quoting, piece, index)
    proof reader.text_only_grows(quoting, piece.lead, piece.raw, index + 1)
    proof expansion_lemmas.follows_state(quoting, piece, index, expansion)
    proof expansion_lemmas.keepable_if_names_end(quoting, piece, text, index + 1)

    // What's inserted may begin as the back does, but the person didn't type it.
    if index >= piece.keepable_size { break }

    mode = reading.mode
    start = reading.text.size
    _ = reading.advance(quoting, char)
    size = reading.text.size

    if expansion.is_quoted_by(quoting, mode, char) { return before_expansion }

    is_exposed = expansions.is_exposed(quoting, mode, char)
    if is_exposed and (is_literal or not expansion.is_meant(quoting, char)) { break }
    if size > text.size or reading.text[start..] != text[start..size] { break }

    expansion = expansion.after(quoting, mode, char)
    if is_exposed and not kept.expansion.is_unfinished() { before_expansion = kept }

    if reading.mode is :bare | :quoted(_) {
      // $HO"ME" would be a different variable, so the rest of the name goes ahead of the mark.
      if expansion.stage is :after_name
          and kept.expansion.stage is :in_name(_)
          and size == piece.front().size {
        kept.name_size = expansions.name_size(quoting, kept.quote, text[size..])
        if kept.name_size > 0 { break }
      }

      kept = Kept {
        raw_size: index + 1,
        text_size: size,
        quote: reading.mode.open_quote(),
        expansion,
        has_expansion: kept.has_expansion or expansion.stage is :begun(_),
      }
    }
  }

  // A shell only expands ~bob/ if its / isn't quoted either.
  if kept.expansion.stage is :in_name('~')
      and text.get(kept.text_size) == '/'
      and expansions.is_plain(quoting, kept.quote, '/') {
    kept.name_size = 1
  }

  can_stay =
    kept.can_go_on(quoting, text, quote) and kept.can_fill_brackets(quoting, piece, text, quote)
  if can_stay { kept } else { before_expansion }
}

fn Kept.has_begun(self) -> Bool { @expansion.stage is :begun(_) }

// Whether the rest of `text` can be written in `quote` without changing what an expansion means.
fn Kept.can_go_on(self, quoting: Quoting, text: [Char], quote: Char?) -> Bool {
  next = text.get(@text_size)
  match @expansion.stage {
    :outside | :after_name => true
    // "$ and (reboot) would make a command.
    :begun(_) => @quote == quote and not (next is some(char) and quoting.needs_protection(char))
    // $HO'ME' would be a different variable.
    :in_name(sign) => @quote == quote
      or @name_size > 0
      or not (next is some(char) and expansions.may_be_in_name(quoting, sign, char))
  }
}

// Whether `text` can be written with no quoting for as long as an expansion's brackets are open.
// Between those of "$(…)", a " would open another quote, and an escape would change the command.
fn Kept.can_fill_brackets(
  self,
  quoting: Quoting,
  piece: Piece,
  text: [Char],
  quote: Char?,
) -> Bool {
  claim if not @expansion.brackets.are_open() { result }
  claim if quote == @quote
      and quote == '"'
      and not quoting.is_joined(piece.raw.get(@raw_size - 1) else '\n')
      and @raw_size >= 1
      and every index in @text_size..text.size {
        expansion_rules.goes_as_it_is(quoting, text[index])
      } {
    result
  }

  var brackets = @expansion.brackets
  if not brackets.are_open() { return true }

  // The ' of "${a"' is ordinary to a shell, though the reader takes it for a quote.
  if @quote != quote or quote == '\'' { return false }

  var previous = piece.raw[@raw_size - 1]
  for char in text[@text_size..] {
    if spell(quoting, quote, char, quoting.is_joined(previous)) != [char] { return false }
    brackets = brackets.after(quoting, char, false)
    if not brackets.are_open() { break }
    previous = char
  }

  true
}

// A new quote looks best around the whole piece, but that would stop a typed ~/ or $HOME from being
// expanded.
fn must_stay_bare(quoting: Quoting, typed: [Char]) -> Bool {
  typed.any(char => quoting.is_expanded(char))
}

// Whether `line` is the piece's line with just that piece replaced, by one that reads as `text`.
pub spec fn is_rewritten_as(
  quoting: Quoting,
  piece: Piece,
  line: Line,
  text: [Char],
  is_literal: Bool,
) -> Bool {
  is_written_as(quoting, piece, line.before, text, is_literal)
    and parse(quoting, line.before).mode is :bare | :quoted(_) | :after_quote(_)
    and if piece.has_tail() {
      keeps_tail_quoted(quoting, piece, line)
    } else {
      words.is_at_word_end(quoting, line)
    }
    and line.after == match parse(quoting, line.before).mode {
      // Only a quote that the person left open may stay open.
      :quoted(mark) if piece.reading.mode.open_quote() is none => [mark] + piece.rest
      else => piece.rest
    }
}

spec fn keeps_tail_quoted(quoting: Quoting, piece: Piece, line: Line) -> Bool {
  mark = piece.reading.mode.open_quote() else return true
  parse(quoting, line.before).mode == :quoted(mark)
}

// Whether `chars` end with the piece rewritten to read as `text`, in the person's style and with
// nothing left for a shell to expand.
pub spec fn is_written_as(
  quoting: Quoting,
  piece: Piece,
  chars: [Char],
  text: [Char],
  is_literal: Bool,
) -> Bool {
  opaque

  claim if result { spells(quoting, piece.lead, chars, text) }
  claim if result { styles.keeps_style(quoting, piece, chars, text) }
  claim if result and is_literal { protection.exposes_nothing(quoting, piece, chars) }

  spells(quoting, piece.lead, chars, text)
    and styles.keeps_style(quoting, piece, chars, text)
    and keeps_what_was_typed(quoting, piece, chars, text, is_literal)
    and is_protected(quoting, piece, chars, is_literal)
    and makes_no_new_syntax(quoting, piece, chars)
}

spec fn keeps_what_was_typed(
  quoting: Quoting,
  piece: Piece,
  chars: [Char],
  text: [Char],
  is_literal: Bool,
) -> Bool {
  opaque

  (styles.keeps_typing(quoting, piece, chars, text, is_literal)
      and (is_literal or expansion_rules.keeps_ended_names(quoting, piece, chars, text)))
    or piece.has_part_before_tail
}

// Whether it's rewritten, and has no escape left open, nor any quote but the one that its tail is
// in.
pub spec fn is_finished_as(
  quoting: Quoting,
  piece: Piece,
  line: Line,
  text: [Char],
  is_literal: Bool,
) -> Bool {
  tail_quote = if piece.has_tail() { piece.reading.mode.open_quote() } else { none }
  is_rewritten_as(quoting, piece, line, text, is_literal)
    and is_inside(parse(quoting, line.before).mode, tail_quote)
}

spec fn Kept.is_right(
  self,
  quoting: Quoting,
  piece: Piece,
  text: [Char],
  is_literal: Bool,
) -> Bool {
  if @raw_size > piece.raw.size or @text_size > text.size { return false }
  typed = piece.lead + piece.raw[..@raw_size]
  spells(quoting, piece.lead, typed, text[..@text_size])
    and is_settled_in(parse(quoting, typed).mode, @quote)
    and is_state_after(quoting, piece, typed, @expansion)
    and is_protected(quoting, piece, typed, is_literal)
    and makes_no_new_syntax(quoting, piece, typed)
    and not (@has_expansion and protection.exposes_nothing(quoting, piece, typed))
}

// Whether any more of the text that it takes goes on with a name, or is the / that ends one.
spec fn Kept.has_name_to_finish(self, quoting: Quoting, text: [Char]) -> Bool {
  if @text_size + @name_size > text.size { return false }
  (@name_size == 0 or @expansion.stage is :in_name(_))
    and is_rest_of_name(quoting, @quote, text[@text_size..@text_size + @name_size])
}

spec fn is_rest_of_name(quoting: Quoting, quote: Char?, chars: [Char]) -> Bool {
  every char in chars {
    expansions.is_plain(quoting, quote, char)
      and (syntax.is_name_char(char) or (char == '/' and chars.size == 1))
  }
}

spec fn Start.is_right(
  self,
  quoting: Quoting,
  piece: Piece,
  text: [Char],
  is_literal: Bool,
) -> Bool {
  @text_size <= text.size
    and spells(quoting, piece.lead, @chars, text[..@text_size])
    and is_safe_in(quoting, piece, @chars, @quote, is_literal)
}

spec fn is_safe_in(
  quoting: Quoting,
  piece: Piece,
  chars: [Char],
  quote: Char?,
  is_literal: Bool,
) -> Bool {
  is_settled_in(parse(quoting, chars).mode, quote)
    and is_protected(quoting, piece, chars, is_literal)
    and makes_no_new_syntax(quoting, piece, chars)
    and every style: Char? { adds_in(quoting, piece, chars, style) }
}

proof fn finishes_name(
  quoting: Quoting,
  piece: Piece,
  typed: [Char],
  quote: Char?,
  name: [Char],
  is_literal: Bool,
) {
  require piece.lead.is_prefix_of(typed) and is_safe_in(quoting, piece, typed, quote, is_literal)
  require name.size == 0 or syntax.ends_in_name(quoting, piece, typed)
  require is_rest_of_name(quoting, quote, name)
  decreases name.size
  claim is_safe_in(quoting, piece, typed + name, quote, is_literal)
  claim spells(quoting, typed, typed + name, name)
  claim name.size == 0 or not begins_expansion(quoting, piece, typed + name)
  claim if name.last() is some(last) and last != '/' {
    syntax.ends_in_name(quoting, piece, typed + name)
  }

  if name.size > 0 {
    finishes_name(quoting, piece, typed, quote, name[..name.size - 1], is_literal)
    reader.parse_at(quoting, typed, name, name.size - 1)
  }
}

// Whether no more of the first `limit` typed characters could be kept.
spec fn Kept.is_longest(self, quoting: Quoting, piece: Piece, limit: Int) -> Bool {
  every size in 0..=min(limit, piece.raw.size) {
    if parse(quoting, piece.lead + piece.raw[..size]).mode is :bare | :quoted(_) {
      size <= @raw_size
    }
  }
}

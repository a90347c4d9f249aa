// Finds how much of what was typed for a piece can stay as it is, when the rest of a text is
// written after it in `quote`. That's the mark of an open quote, or none outside quotes.

import ./conventions { Quoting }
import ./corrections
import ./expansion_lemmas { is_state_after }
import ./expansion_rules
import ./expansions { Expansion }
import ./pieces { Piece }
import ./protection { is_protected, makes_no_new_syntax }
import ./reader { Reading, parse }
import ./spellings { is_settled_in, spell, spells }
import ./styles { adds_in }
import ./syntax { begins_expansion }

// The start of a piece that stays. It never ends with an unfinished escape, which would capture the
// next character, or with a closing quote, which has to move.
pub type Kept {
  // These typed characters read as the text's first `text_size`, and leave `quote` open.
  pub readonly raw: [Char],
  text_size: Size = 0,
  pub readonly quote: Char?,
  // The text's next characters, if they have to finish a name ahead of any change of quotes.
  pub readonly name: [Char] = [],
  // Where `raw` ends in an expansion, and whether it holds any.
  expansion: Expansion = Expansion {},
  has_expansion: Bool = false,
}

pub fn Kept.nothing(piece: Piece) -> Kept {
  Kept { raw: piece.raw[..0], quote: piece.start_mode.open_quote() }
}

// Returns where the text that's still to be written starts.
pub fn Kept.text_end(self) -> Int { @text_size + @name.size }

// `corrected` is what `corrections.apply` made of the piece. It's only used if that saves an
// expansion.
pub fn Kept.of(
  quoting: Quoting,
  piece: Piece,
  corrected: read Piece?,
  text: [Char],
  quote: Char?,
  is_literal: Bool,
) -> Kept {
  proved require piece.is_sound(quoting)
  proved require if corrected is some(source) {
    not is_literal and corrections.is_correction(quoting, piece, source, text)
  }

  spec chars = piece.lead + result.raw + result.name

  claim result.text_end() <= text.size
    and spells(quoting, piece.lead, chars, text[..result.text_end()])
  claim is_safe_in(quoting, piece, chars, result.quote, is_literal)
  claim if begins_expansion(quoting, piece, chars) {
    result.quote == quote
      and not (text.get(result.text_end()) is some(next) and quoting.needs_protection(next))
  }

  claim if quote == styles.ending_quote(piece.reading.mode) {
    styles.keeps_typing(quoting, piece, chars, text, is_literal)
  }

  claim is_literal
    or expansion_rules.keeps_ended_names(quoting, piece, piece.lead + result.raw, text)

  saved = if corrected is some(source) {
    keepable_once_corrected(quoting, piece, source, text, quote)
  } else {
    none
  }

  kept = saved else keepable(quoting, piece, text, quote, is_literal)
  proof finishes_name(quoting, piece, piece.lead + kept.raw, kept.quote, kept.name, is_literal)
  kept
}

// Returns what can stay of a corrected piece, or none if that holds no expansion.
fn keepable_once_corrected(
  quoting: Quoting,
  piece: Piece,
  corrected: Piece,
  text: [Char],
  quote: Char?,
) -> Kept? {
  proved require piece.is_sound(quoting)
    and corrections.is_correction(quoting, piece, corrected, text)
  claim if result is some(kept) { kept.can_be_followed(quoting, piece, text, quote, false) }
  claim if result is some(kept) {
    expansion_rules.keeps_ended_names(quoting, piece, piece.lead + kept.raw, text)
  }

  kept = keepable(quoting, corrected, text, quote, false)
  if not kept.has_expansion { return none }

  spec typed = piece.lead + kept.raw
  proof corrections.safe_if_kept(quoting, piece, corrected, kept.raw.size)
  proof expansion_lemmas.alike_after_the_head(quoting, piece, corrected, typed)
  proof if kept.raw.size > 0 { pieces.stays_in_word(quoting, corrected, kept.raw.size - 1) }
  prove every size in 0..=piece.raw.size {
    if expansion_rules.is_past_names(quoting, piece, text, size) {
      expansion_rules.is_past_names(quoting, corrected, text, size)
        and (piece.lead + piece.raw[..size]).is_prefix_of(typed)
    }
  } by {
    if expansion_rules.is_past_names(quoting, piece, text, size) {
      corrections.past_the_same_names(quoting, piece, corrected, text, size)
    }
  }

  kept
}

// Returns all that agrees with the text, with any name finished. If Tab can't go on from inside an
// expansion, it backs out to before it, so that all of it is quoted.
fn keepable(quoting: Quoting, piece: Piece, text: [Char], quote: Char?, is_literal: Bool) -> Kept {
  proved require piece.is_sound(quoting)
  claim result.is_start_of(quoting, piece, text, is_literal)
  claim result.has_rest_of_name(quoting, text)
  claim if result.has_begun() { result.can_go_on(quoting, text, quote) }
  claim if styles.can_stay(quoting, piece, text, is_literal)
      and expansion_rules.fits_expansion(quoting, piece, text)
      and quote == styles.ending_quote(piece.reading.mode) {
    result.is_longest(quoting, piece, piece.raw.size)
  }

  claim is_literal or result.has_ended_names(quoting, piece, text, piece.raw.size)

  Agreement { longest, before_expansion, stop } = Agreement.of(quoting, piece, text, is_literal)
  if stop is some(:quote_after_sign) { return before_expansion }

  proof if styles.can_stay(quoting, piece, text, is_literal)
      and longest.is_longest(quoting, piece, piece.raw.size) {
    expansion_lemmas.ends_settled_if_it_can_stay(quoting, piece, text, longest.raw.size)
  }

  kept = Kept { ..longest, name: longest.rest_of_name(quoting, text, stop) }
  fits = kept.can_go_on(quoting, text, quote) and kept.can_fill_brackets(quoting, text, quote)
  if fits { kept } else { before_expansion }
}

// How far what was typed agrees with the text, and the same up to its latest expansion.
data Agreement { longest: Kept, before_expansion: Kept, stop: Stop? }

// A quote mark that agrees with the text, but can't stay: the ' of $'a, or the " of $HO" for $HOME.
type Stop = quote_after_sign | quote_in_name

// It ends at the first character that differs from the text, or that has to be quoted.
fn Agreement.of(quoting: Quoting, piece: Piece, text: [Char], is_literal: Bool) -> Agreement {
  proved require piece.is_sound(quoting)
  claim result.longest.is_start_of(quoting, piece, text, is_literal)
    and result.longest.name.size == 0
  claim result.before_expansion.is_way_out(quoting, piece, text, is_literal)
  claim if result.stop is some(:quote_in_name) { result.longest.expansion.stage is :in_name(_) }
  claim if styles.can_stay(quoting, piece, text, is_literal)
      and not expansion_rules.cuts_name(quoting, piece, text) {
    result.stop is none and result.longest.is_longest(quoting, piece, piece.raw.size)
  }

  claim is_literal or result.longest.has_ended_names(quoting, piece, text, piece.raw.size)
  claim if not is_literal
      and (result.stop is some(:quote_after_sign) or is_underway(result.longest.expansion)) {
    result.before_expansion.has_ended_names(quoting, piece, text, piece.raw.size)
  }

  var reading = Reading { mode: piece.start_mode }, expansion = Expansion {}
  var longest = Kept.nothing(piece), before_expansion = Kept.nothing(piece)
  for index, char in piece.raw {
    spec typed = piece.lead + piece.raw[..index]

    invariant reading.mode == parse(quoting, typed).mode
      and spells(quoting, piece.lead, typed, reading.text)
      and reading.text.is_prefix_of(text)
    invariant can_be_kept(quoting, piece, typed, expansion, longest.has_expansion, is_literal)
    invariant longest.is_start_of(quoting, piece, text, is_literal)
      and longest.is_longest(quoting, piece, index)
      and longest.name.size == 0
    invariant before_expansion.is_way_out(quoting, piece, text, is_literal)

    // A name's characters are kept as they come.
    invariant if expansion.stage is :in_name(_) | :after_name {
      longest.expansion.stage is :in_name(_) | :after_name
        and longest.text_size == reading.text.size
    }

    // Backing out never loses a / that ended a name.
    invariant if is_underway(expansion) or is_underway(longest.expansion) {
      before_expansion.has_ended_names(quoting, piece, text, index)
    }

    proof pieces.stays_in_word(quoting, piece, index)
    proof reader.text_only_grows(quoting, piece.lead, piece.raw, index + 1)
    proof expansion_lemmas.follows_state(quoting, piece, index, expansion)
    proof expansion_lemmas.keepable_if_names_end(quoting, piece, text, index + 1)
    proof if styles.can_stay(quoting, piece, text, is_literal) {
      expansion_lemmas.keepable_if_it_can_stay(quoting, piece, text, index + 1)
    }

    // What's inserted may begin as the back does, but the person didn't type it.
    if index >= piece.keepable_size { break }

    mode = reading.mode
    if expansion.is_quoted_by(quoting, mode, char) {
      return Agreement { longest, before_expansion, stop: :quote_after_sign }
    }

    is_exposed = expansions.is_exposed(quoting, mode, char)
    if is_exposed and (is_literal or not expansion.is_meant(quoting, char)) { break }

    start = reading.text.size
    _ = reading.advance(quoting, char)
    size = reading.text.size
    if size > text.size or reading.text[start..] != text[start..size] { break }

    if is_exposed and not longest.expansion.is_unfinished() { before_expansion = longest }
    expansion = expansion.after(quoting, mode, char)
    if reading.mode is not :bare | :quoted(_) { continue }

    if expansion.stage is :after_name
        and size == piece.front().size
        and longest.ends_halfway_through_name(quoting, text) {
      return Agreement { longest, before_expansion, stop: :quote_in_name }
    }

    longest = Kept {
      raw: piece.raw[..index + 1],
      text_size: size,
      quote: reading.mode.open_quote(),
      expansion,
      has_expansion: longest.has_expansion or expansion.stage is :begun(_),
    }
  }

  Agreement { longest, before_expansion, stop: none }
}

fn Kept.ends_halfway_through_name(self, quoting: Quoting, text: [Char]) -> Bool {
  @expansion.stage is :in_name(_)
    and text.get(@text_size) is some(next)
    and expansions.can_finish_name(quoting, @quote, next)
}

// Returns the text that has to come next, ahead of any change of quotes. $HO"ME" would be a
// different variable, and a shell only expands ~bob/ if its / isn't quoted either.
fn Kept.rest_of_name(self, quoting: Quoting, text: [Char], stop: Stop?) -> [Char] {
  rest = text[@text_size..]
  if stop is some(:quote_in_name) { return rest[..expansions.name_size(quoting, @quote, rest)] }

  ends_user_name = @expansion.stage is :in_name('~')
    and rest.first() == '/'
    and expansions.is_plain(quoting, @quote, '/')
  if ends_user_name { rest[..1] } else { [] }
}

// Whether the rest of `text` can be written in `quote` without changing what an expansion means.
fn Kept.can_go_on(self, quoting: Quoting, text: [Char], quote: Char?) -> Bool {
  next = text.get(@text_size)
  match @expansion.stage {
    :outside | :after_name => true
    // "$ and (reboot) would make a command.
    :begun(_) => @quote == quote and not (next is some(char) and quoting.needs_protection(char))
    // $HO'ME' would be a different variable.
    :in_name(sign) => @quote == quote
      or not @name.is_empty()
      or not (next is some(char) and expansions.may_be_in_name(quoting, sign, char))
  }
}

// Whether `text` can be written with no quoting for as long as an expansion's brackets are open.
// Between those of "$(…)", a " would open another quote, and an escape would change the command.
fn Kept.can_fill_brackets(self, quoting: Quoting, text: [Char], quote: Char?) -> Bool {
  claim if not @expansion.brackets.are_open() { result }
  claim if quote == @quote
      and quote == '"'
      and not quoting.is_joined(@raw.last() else '\n')
      and @raw.size >= 1
      and every index in @text_size..text.size {
        expansion_rules.goes_as_it_is(quoting, text[index])
      } {
    result
  }

  var brackets = @expansion.brackets
  if not brackets.are_open() { return true }

  // The ' of "${a"' is ordinary to a shell, though the reader takes it for a quote.
  if @quote != quote or quote == '\'' { return false }

  var previous = @raw[@raw.size - 1]
  for char in text[@text_size..] {
    if spell(quoting, quote, char, quoting.is_joined(previous)) != [char] { return false }
    brackets = brackets.after(quoting, char, false)
    if not brackets.are_open() { break }
    previous = char
  }

  true
}

spec fn Kept.has_begun(self) -> Bool { @expansion.stage is :begun(_) }

spec fn is_underway(expansion: Expansion) -> Bool {
  expansion.stage is not :outside or expansion.brackets.are_open()
}

// Whether it's the start of the piece as that was typed, and is all that its fields say.
spec fn Kept.is_start_of(
  self,
  quoting: Quoting,
  piece: Piece,
  text: [Char],
  is_literal: Bool,
) -> Bool {
  if @raw.size > piece.raw.size or @text_size > text.size { return false }
  typed = piece.lead + piece.raw[..@raw.size]
  @raw == piece.raw[..@raw.size]
    and spells(quoting, piece.lead, typed, text[..@text_size])
    and is_settled_in(parse(quoting, typed).mode, @quote)
    and can_be_kept(quoting, piece, typed, @expansion, @has_expansion, is_literal)
}

// Whether `typed` has nothing that has to be quoted, and leaves this state.
spec fn can_be_kept(
  quoting: Quoting,
  piece: Piece,
  typed: [Char],
  expansion: Expansion,
  has_expansion: Bool,
  is_literal: Bool,
) -> Bool {
  is_state_after(quoting, piece, typed, expansion)
    and is_protected(quoting, piece, typed, is_literal)
    and makes_no_new_syntax(quoting, piece, typed)
    and not ((has_expansion or expansion.stage is :begun(_))
      and protection.exposes_nothing(quoting, piece, typed))
}

// Whether it's a start after which any text can be written.
spec fn Kept.is_way_out(
  self,
  quoting: Quoting,
  piece: Piece,
  text: [Char],
  is_literal: Bool,
) -> Bool {
  @is_start_of(quoting, piece, text, is_literal) and not @has_begun() and @name.size == 0
}

// Whether no more of the first `limit` typed characters could be kept.
spec fn Kept.is_longest(self, quoting: Quoting, piece: Piece, limit: Int) -> Bool {
  every size in 0..=min(limit, piece.raw.size) {
    if parse(quoting, piece.lead + piece.raw[..size]).mode is :bare | :quoted(_) {
      size <= @raw.size
    }
  }
}

// Whether it has each / that ended a name, among the first `limit` typed characters.
spec fn Kept.has_ended_names(
  self,
  quoting: Quoting,
  piece: Piece,
  text: [Char],
  limit: Int,
) -> Bool {
  every size in 0..=limit {
    if expansion_rules.is_past_names(quoting, piece, text, size) { size <= @raw.size }
  }
}

// Whether `name` is the text's next characters, and goes on with a name or is the / that ends one.
spec fn Kept.has_rest_of_name(self, quoting: Quoting, text: [Char]) -> Bool {
  if @text_size + @name.size > text.size { return false }
  @name == text[@text_size..@text_size + @name.size]
    and (@name.size == 0 or @expansion.stage is :in_name(_))
    and is_rest_of_name(quoting, @quote, @name)
}

// Whether its name, and then the rest of the text, can safely come after it in the piece's line.
spec fn Kept.can_be_followed(
  self,
  quoting: Quoting,
  piece: Piece,
  text: [Char],
  quote: Char?,
  is_literal: Bool,
) -> Bool {
  typed = piece.lead + @raw
  @has_rest_of_name(quoting, text)
    and spells(quoting, piece.lead, typed, text[..@text_size])
    and is_safe_in(quoting, piece, typed, @quote, is_literal)
    and (@name.size == 0 or syntax.ends_in_name(quoting, piece, typed))
    and (not begins_expansion(quoting, piece, typed)
      or (@quote == quote
        and not (text.get(@text_size) is some(next) and quoting.needs_protection(next))))
}

spec fn is_rest_of_name(quoting: Quoting, quote: Char?, chars: [Char]) -> Bool {
  every char in chars {
    expansions.is_plain(quoting, quote, char)
      and (syntax.is_name_char(char) or (char == '/' and chars.size == 1))
  }
}

spec fn is_safe_in(
  quoting: Quoting,
  piece: Piece,
  chars: [Char],
  quote: Char?,
  is_literal: Bool,
) -> Bool {
  is_settled_in(parse(quoting, chars).mode, quote)
    and is_protected(quoting, piece, chars, is_literal)
    and makes_no_new_syntax(quoting, piece, chars)
    and every style: Char? { adds_in(quoting, piece, chars, style) }
}

proof fn finishes_name(
  quoting: Quoting,
  piece: Piece,
  typed: [Char],
  quote: Char?,
  name: [Char],
  is_literal: Bool,
) {
  require piece.lead.is_prefix_of(typed) and is_safe_in(quoting, piece, typed, quote, is_literal)
  require name.size == 0 or syntax.ends_in_name(quoting, piece, typed)
  require is_rest_of_name(quoting, quote, name)
  decreases name.size
  claim is_safe_in(quoting, piece, typed + name, quote, is_literal)
  claim spells(quoting, typed, typed + name, name)
  claim name.size == 0 or not begins_expansion(quoting, piece, typed + name)
  claim if name.last() is some(last) and last != '/' {
    syntax.ends_in_name(quoting, piece, typed + name)
  }

  if name.size > 0 {
    finishes_name(quoting, piece, typed, quote, name[..name.size - 1], is_literal)
    reader.parse_at(quoting, typed, name, name.size - 1)
  }
}

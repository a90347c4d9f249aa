// Follows what's meant to expand through a piece, one typed character at a time.

import unicode
import ./conventions { Quoting }
import ./reader { Mode }
import ./syntax

// Whether a character that was typed in this mode would act as syntax. Left as it is, the $ of "$
// would turn a file called $(reboot) into a command.
pub fn is_exposed(quoting: Quoting, mode: Mode, char: Char) -> Bool {
  reader.step(quoting, mode, char).effect is :add and match mode {
    :after_quote(mark) if char == mark => false
    :bare | :after_quote(_) => quoting.is_special(char)
    :quoted(mark) => quoting.escapes_inside(mark, char) or quoting.excludes(mark, char)
    :after_escape | :after_quoted_escape(_) => false
  }
}

// Whether `char` has no role, either outside quotes or in this one.
pub fn is_plain(quoting: Quoting, quote: Char?, char: Char) -> Bool {
  not quoting.needs_protection(char)
    and not quoting.is_joined(char)
    and not (quote is some(mark)
      and (quoting.escapes_inside(mark, char) or quoting.excludes(mark, char)))
}

// Whether what was typed ends with a character that's left to expand, as in $, in the name that
// follows one, as in $HO, or with quote marks after that name, as in $HO". Each Char is the one
// that expands.
pub type Stage = outside | begun(Char) | in_name(Char) | after_name

// The state after part of a piece.
pub data Expansion { stage: Stage = :outside, brackets: Brackets = Brackets {} }

// Whether `char` is meant to expand if it's exposed next. A ! is when it's part of an expansion.
pub fn Expansion.is_meant(self, quoting: Quoting, char: Char) -> Bool {
  quoting.is_expanded(char) or (char == '!' and (@brackets.are_open() or @follows_dollar(quoting)))
}

// Whether `char` would mean something else if Tab wrote it again. That's so of one that's meant to
// expand, and of an escape between brackets.
pub fn Expansion.depends_on(self, quoting: Quoting, mode: Mode, char: Char) -> Bool {
  if is_exposed(quoting, mode, char) { return @is_meant(quoting, char) }
  @brackets.are_open()
    and reader.step(quoting, mode, char).mode is :after_escape | :after_quoted_escape(_)
}

// Whether what comes next is part of an expansion, whatever it is.
pub fn Expansion.is_unfinished(self) -> Bool { @stage is :begun(_) or @brackets.are_open() }

// Whether `char` opens a quote right after a character that's left to expand. Bash takes $'…' for a
// different kind of quote, so this can't stay even though it was typed.
pub fn Expansion.is_quoted_by(self, quoting: Quoting, mode: Mode, char: Char) -> Bool {
  @stage is :begun(_) and mode is :bare and quoting.is_mark(char)
}

// Whether `char` makes Tab quote any expansion that's unfinished.
pub fn Expansion.is_spoiled_by(self, quoting: Quoting, mode: Mode, char: Char) -> Bool {
  @is_quoted_by(quoting, mode, char)
    or (is_exposed(quoting, mode, char) and not @is_meant(quoting, char))
}

// Whether only quoting keeps `char` out of a name, as with the b of "$a"b or $a\b.
pub fn Expansion.is_cut_off_from(self, mode: Mode, char: Char) -> Bool {
  (@stage is :after_name or (@stage is :in_name(_) and mode is :after_escape))
    and not @brackets.are_open()
    and is_name_char(char)
}

fn Expansion.follows_dollar(self, quoting: Quoting) -> Bool {
  quoting.is_posix and @stage is :begun('$')
}

// Returns the state once `char` has been typed in this mode.
pub fn Expansion.after(self, quoting: Quoting, mode: Mode, char: Char) -> Expansion {
  is_idle = @stage is :outside and not @brackets.are_open() and not quoting.is_expanded(char)
  if is_idle or @is_spoiled_by(quoting, mode, char) { return Expansion {} }

  effect = reader.step(quoting, mode, char).effect
  brackets = if effect is :add and mode is not :after_escape {
    @brackets.after(quoting, char, @follows_dollar(quoting))
  } else {
    @brackets
  }

  stage: Stage = if is_exposed(quoting, mode, char) and not quoting.is_joined(char) {
    :begun(char)
  } else if effect is :nothing and not quoting.is_mark(char) {
    // A shell joins lines first, so an escaped newline changes nothing.
    @stage
  } else if effect is :nothing {
    if @stage is :in_name(_) | :after_name { :after_name } else { :outside }
  } else if mode is :after_escape | :after_quoted_escape(_)
      or (@follows_dollar(quoting) and char.is_digit()) {
    // An escape ends a name, and so does the digit of a shell's $1.
    :outside
  } else if @stage is :begun(sign) | :in_name(sign) and may_be_in_name(quoting, sign, char) {
    :in_name(sign)
  } else {
    :outside
  }

  Expansion { stage, brackets }
}

// Whether `char` could be in the name after `sign`. Only a shell's names are known, so for other
// conventions this errs toward longer ones, such as the {HOME} of ${HOME}.
pub fn may_be_in_name(quoting: Quoting, sign: Char, char: Char) -> Bool {
  is_name_char(char)
    or if quoting.is_posix { sign == '~' and char is '-' | '.' } else { quoting.is_special(char) }
}

fn is_name_char(char: Char) -> Bool { unicode.is_letter(char) or char.is_digit() or char == '_' }

// Whether `char` would go on a name, and needs no quoting.
pub fn can_finish_name(quoting: Quoting, quote: Char?, char: Char) -> Bool {
  is_name_char(char) and is_plain(quoting, quote, char)
}

// Returns how many of the first characters of `text` are like that.
pub fn name_size(quoting: Quoting, quote: Char?, text: [Char]) -> Size {
  claim result <= text.size
  claim every char in text[..result] {
    syntax.is_name_char(char) and is_plain(quoting, quote, char)
  }

  text.find_where(char => not can_finish_name(quoting, quote, char)) else text.size
}

// The outermost brackets that are open after a $, and how many of their kind are.
pub data Brackets { closer: Char? = none, depth: Size = 0 }

pub fn Brackets.are_open(self) -> Bool { @closer is not none }

// Returns those that are open after one more character, which isn't escaped.
pub fn Brackets.after(self, quoting: Quoting, char: Char, follows_dollar: Bool) -> Brackets {
  if @closer == char {
    return if @depth > 1 { Brackets { closer: char, depth: @depth - 1 } } else { Brackets {} }
  }

  closer = quoting.closer_of(char) else return self

  // A shell pairs the other two kinds wherever they are, but a { only after a $.
  opens = if @are_open() {
    @closer == closer and (follows_dollar or char != '{')
  } else {
    follows_dollar
  }

  if opens { Brackets { closer, depth: @depth + 1 } } else { self }
}

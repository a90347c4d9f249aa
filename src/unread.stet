// Finds the unread parts of a line: comments, nested commands and the like, where a POSIX shell
// doesn't take quotes as the reader does. Quoting wouldn't protect a candidate there. README.md
// gives the rule.

import ./conventions { Quoting }
import ./expansions
import ./reader { Mode }
import ./words { Word }

// Whether Tab has to leave this word alone.
pub fn is_refused(quoting: Quoting, word: Word) -> Bool {
  claim if ends_in_part(quoting, word.lead) { result }
  claim if result { quoting.is_posix }

  if not quoting.is_posix { return false }
  var scan = Scan.of(quoting, word.lead)
  if scan.is_in_part() { return true }

  for char in word.raw { scan.advance(quoting, char) }
  if scan.is_in(:command) { return true }

  // A word can stop halfway through a (( or a $(, whose halves may be on joined lines.
  for char in word.rest {
    if char is not '\\' | '\n' {
      return char == '(' and scan.opening(quoting, char) is not none
    }

    scan.advance(quoting, char)
  }

  false
}

// Whether what comes after `chars` is inside an unread part.
pub fn ends_in_part(quoting: Quoting, chars: [Char]) -> Bool {
  quoting.is_posix and Scan.of(quoting, chars).is_in_part()
}

// Returns whether each of `chars` is inside a part that opened before it, when they follow `lead`.
pub fn coverage(quoting: Quoting, lead: [Char], chars: [Char]) -> List<Bool> {
  claim result.size == chars.size

  var is_inside = List.filled(chars.size, false)
  if not quoting.is_posix { return is_inside }

  var scan = Scan.of(quoting, lead)
  for index, char in chars {
    is_inside[index] = scan.is_in_part()
    scan.advance(quoting, char)
  }

  is_inside
}

// For each number of `chars`, returns how many of those can stay as they are when they follow
// `lead`, and a name is inserted after them. A part that's open there could run the name, so that
// stops short of the last character of its opening. A ${ is let off, so that a variable can be
// completed.
pub fn safe_sizes(quoting: Quoting, lead: [Char], chars: [Char]) -> List<Size> {
  claim result.size == chars.size + 1 and every size in 0..=chars.size { result[size] <= size }

  var sizes = List.filled_by(chars.size + 1, size => Size(size))
  if not quoting.is_posix { return sizes }

  var scan = Scan.of(quoting, lead), last_outside = 0
  for index, char in chars {
    if not scan.is_in_part() { last_outside = index }

    // `Kept.of` can't tell a closing backquote from an opening one, and might stop between them.
    if not scan.is_in(:backquotes) {
      // Tab quotes what isn't meant to expand, so that opens nothing.
      is_quoted = expansions.is_exposed(quoting, scan.mode, char) and not quoting.is_expanded(char)
      scan.advance(quoting, if is_quoted { '_' } else { char })
    }

    if scan.open.any(open => open.kind is not :braces) { sizes[index + 1] = last_outside }
  }

  sizes
}

// A `command` is a $( inside double quotes. Outside them, the reader follows one well enough.
table Kind      | closer: Char? | bracket: Char? {
  comment       | '\n'          | none
  backquotes    | '`'           | none
  dollar_quote  | '\''          | none
  command       | ')'           | '('
  arithmetic    | ')'           | '('
  braces        | '}'           | '{'
  brackets      | ']'           | '['
  here_document | none          | none
}

// A part is endless once it would take a shell's parser to find its end.
data Part { kind: Kind, is_endless: Bool = false }

// The state after part of a line.
type Scan {
  mode: Mode = :bare,
  // The last character, or none if it was escaped. A shell joins lines first, so that skips an
  // escaped newline.
  previous: Char? = '\n',
  // The reader's mode can't say this, since it knows no escapes in $'…'.
  is_after_escape: Bool = false,
  awaits_here_document: Bool = false,
  // The parts that haven't ended, outermost first.
  open: List<Part> = [],
}

fn Scan.of(quoting: Quoting, chars: [Char]) -> Scan {
  var scan = Scan {}
  for char in chars { scan.advance(quoting, char) }
  scan
}

fn Scan.is_in_part(self) -> Bool { not @open.is_empty() }

fn Scan.is_in(self, kind: Kind) -> Bool { @open.any(open => open.kind == kind) }

fn Scan.innermost(self) -> Kind? { @open.last()?.kind }

// Whether a shell is reading a command's words here, and not a quote or an expression.
fn Scan.is_among_words(self) -> Bool {
  if @innermost() is some(kind) { kind is :command } else { @mode.open_quote() is none }
}

fn Scan.advance(edit self, quoting: Quoting, char: Char) {
  // Nothing escapes the end of a comment.
  if char == '\n' and @is_in(:comment) { @is_after_escape = false }

  opening = @opening(quoting, char)
  if char == '<' and @previous == '<' and not @is_after_escape and @is_among_words() {
    @awaits_here_document = true
  }

  @end_parts(quoting, char)

  // An opening inside a part of its own kind adds nothing, so the list stays short.
  if opening is some(kind) and not @is_in(kind) { @open.push(Part { kind }) }

  @mode = reader.step(quoting, @mode, char).mode
  if @is_after_escape {
    @is_after_escape = false
    if char != '\n' { @previous = none }
  } else if char == '\\' {
    @is_after_escape = true
  } else {
    @previous = char
  }
}

// Returns the kind of part that opens if `char` comes next.
fn Scan.opening(self, quoting: Quoting, char: Char) -> Kind? {
  if @is_after_escape or @mode == :quoted('\'') { return none }
  is_in_text = @innermost() is some(:comment | :backquotes | :dollar_quote)
  match (@previous, char) {
    (some('$'), '(') if @mode == :quoted('"') => :command
    (_, '\n') if @awaits_here_document and (@is_among_words() or @is_in(:comment)) => :here_document
    (_, _) if is_in_text => none
    (_, '`') => :backquotes
    (some('$'), '{') => :braces
    (some('$'), '[') => :brackets
    (_, _) if not @is_among_words() => none
    (some('$'), '\'') => :dollar_quote
    (some('('), '(') => :arithmetic
    (some(previous), '#') if quoting.is_break(previous) => :comment
    else => none
  }
}

// Drops the parts that `char` ends, and marks those whose end it hides.
fn Scan.end_parts(edit self, quoting: Quoting, char: Char) {
  for index in reverse 0..@open.size {
    Part { kind, is_endless } = @open[index]
    is_closer = kind.closer == char and (kind is not :arithmetic or @previous == char)
    if is_closer and not @is_after_escape and not is_endless {
      _ = @open.remove(index)
    } else if quoting.is_mark(char) or char == '`' or kind.bracket == char {
      @open[index].is_endless = true
    }
  }
}

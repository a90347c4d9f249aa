// Quoting conventions: what ends a word, and how a character is protected from doing so.

// One kind of quotation, which the same mark opens and closes.
pub type Quote { mark: Char, is_doubled: Bool, escapable: List<Char>, excluded: List<Char> }

// - `is_doubled`: inside the quote, two marks in a row stand for one, as in SQL.
// - `escapable`: the characters that the escape character protects inside the quote. If there are
//   any, it protects itself too. Before any other character, it's ordinary.
// - `excluded`: the characters that this quote can't protect, which are written outside it.
pub fn Quote.new(
  mark: Char,
  is_doubled: Bool = false,
  escapable: Str = "",
  excluded: Str = "",
) -> Quote {
  Quote { mark, is_doubled, escapable: escapable.char_list(), excluded: excluded.char_list() }
}

fn Quote.needs_escape(self) -> Bool {
  not (@is_doubled and @escapable.is_empty() and @excluded.is_empty())
}

// Conventions under which any text can be written as one word.
pub type Quoting {
  breaks: List<Char>,
  quotes: List<Quote>,
  internal readonly escape: Char?,
  special: List<Char>,
  joins_lines: Bool,
  expanded: List<Char>,
  // Only these conventions have unread parts, and expansions with brackets.
  internal readonly is_posix: Bool = false,
}
  // No character has two roles.
  claim if @escape is some(char) {
    not @breaks.has(char) and not (@joins_lines and char == '\n')
  }
  claim every quote in @quotes {
    not @breaks.has(quote.mark)
      and @escape != quote.mark
      and not (@joins_lines and quote.mark == '\n')
  }
  // There's a way to write every character.
  claim if @escape is none {
    every quote in @quotes { not quote.needs_escape() }
  }
  claim if @joins_lines {
    every quote in @quotes { not quote.excluded.has('\n') }
  }
  claim if @quotes.is_empty() {
    not @joins_lines and (@escape is not none or (@breaks.is_empty() and @special.is_empty()))
  }

pub type InvalidQuoting = two_roles(Char) | needs_escape(Char) | cannot_protect(Char)

pub InvalidQuoting is Shown {
  fn text(self) -> Text {
    match self {
      :two_roles(char) => "{code_point(char)} has more than one role"
      :needs_escape(mark) => "the quote {code_point(mark)} needs an escape character"
      :cannot_protect(char) => "there's no way to put {code_point(char)} in a word"
    }
  }
}

// The characters in question are often invisible, so messages give their numbers.
fn code_point(char: Char) -> Text { "U+{Int(char).hex(4).upper_ascii()}" }

// Describes your own conventions. It fails if they're ambiguous, or can't express some character.
// - `breaks`: the characters that end a word, unless they're quoted.
// - `quotes`: the first is used when a word needs quotes and the person hasn't begun any.
// - `escape`: outside quotes, this protects the character that follows it.
// - `special`: other characters that have to be quoted when they're inserted, such as wildcards.
// - `joins_lines`: an escape character before a newline removes both, as in a shell. Every quote
//   then has to be able to hold a newline.
// - `expanded`: the special characters that stay unquoted where the person typed them that way.
pub fn Quoting.new(
  breaks: Str,
  take quotes: List<Quote> = [],
  escape: Char? = none,
  special: Str = "",
  joins_lines: Bool = false,
  expanded: Str = "",
) -> Quoting fails InvalidQuoting {
  break_chars = breaks.char_list()
  special_chars = special.char_list()
  reserved = break_chars + if joins_lines { "\n".char_list() } else { [] }

  if escape is some(char) and reserved.has(char) { fail :two_roles(char) }
  for index, quote in quotes {
    is_repeated = quotes[..index].any(earlier => earlier.mark == quote.mark)
    if is_repeated or reserved.has(quote.mark) or escape == quote.mark {
      fail :two_roles(quote.mark)
    }

    if escape is none and quote.needs_escape() { fail :needs_escape(quote.mark) }

    // An excluded character is written with an escape, which would remove this one.
    if joins_lines and quote.excluded.has('\n') { fail :cannot_protect('\n') }
  }

  if quotes.is_empty() {
    if joins_lines { fail :cannot_protect('\n') }
    if escape is none and (break_chars + special_chars).first() is some(char) {
      fail :cannot_protect(char)
    }
  }

  Quoting {
    breaks: break_chars,
    quotes,
    escape,
    special: special_chars,
    joins_lines,
    expanded: expanded.char_list(),
  }
}

// The conventions of sh and bash: 'single quotes', "double quotes" and backslashes. A typed ~
// keeps its meaning. To complete variables too, pass "~$". Tab refuses where a shell reads quotes
// differently, as in a comment or between backquotes.
pub fn Quoting.posix(expanded: Str = "~") -> Quoting {
  // Between double quotes, bash expands ! from its history, and keeps a backslash before it.
  quotes: List<Quote> = [Quote('\''), Quote('"', escapable: "\"$`", excluded: "!")]
  special = "$`*?[]\{}#~!^\r"

  quoting = Quoting.new(
    " \t\n;&|<>()",
    quotes,
    '\\',
    special,
    joins_lines: true,
    expanded: expanded,
  ) catch _ {
    panic("the POSIX conventions are valid")
  }

  Quoting { ..quoting, is_posix: true }
}

// For a console where a backslash is ordinary, as in Windows paths. Words are separated by
// whitespace and grouped by double quotes, inside which "" stands for one double quote.
pub fn Quoting.double_quotes() -> Quoting {
  Quoting.new(" \t\r\n", [Quote('"', is_doubled: true)]) catch _ {
    panic("a doubled quote can hold any character")
  }
}

// For a path field, where the whole line is one word and nothing is quoted.
pub fn Quoting.verbatim() -> Quoting {
  Quoting { breaks: [], quotes: [], escape: none, special: [], joins_lines: false, expanded: [] }
}

internal fn Quoting.is_break(self, char: Char) -> Bool { @breaks.has(char) }

internal fn Quoting.is_special(self, char: Char) -> Bool { @special.has(char) }

internal fn Quoting.is_expanded(self, char: Char) -> Bool { @expanded.has(char) }

// Returns the bracket that ends an expansion if `char` follows its $, as in $(pwd) or ${HOME}.
internal fn Quoting.closer_of(self, char: Char) -> Char? {
  if not @is_posix { return none }
  match char {
    '(' => ')'
    '{' => '}'
    '[' => ']'
    else => none
  }
}

internal fn Quoting.is_mark(self, char: Char) -> Bool { @quotes.any(quote => quote.mark == char) }

// Whether an escape character before `char` removes them both.
internal fn Quoting.is_joined(self, char: Char) -> Bool { @joins_lines and char == '\n' }

internal fn Quoting.is_doubled(self, mark: Char) -> Bool {
  @quotes.any(quote => quote.mark == mark and quote.is_doubled)
}

// Whether the escape character protects `char` inside the quote that `mark` opens.
internal fn Quoting.escapes_inside(self, mark: Char, char: Char) -> Bool {
  @quotes.any(quote => {
    quote.mark == mark
      and if @escape == char { not quote.escapable.is_empty() } else { quote.escapable.has(char) }
  })
}

internal fn Quoting.excludes(self, mark: Char, char: Char) -> Bool {
  @quotes.any(quote => quote.mark == mark and quote.excluded.has(char))
}

// Whether `char` has to be protected when it's outside quotes.
internal fn Quoting.needs_protection(self, char: Char) -> Bool {
  @is_break(char) or @is_mark(char) or @escape == char or @is_special(char)
}

// Returns the mark of the quote to use when the person hasn't chosen one.
internal fn Quoting.default_quote(self) -> Char? { @quotes.first()?.mark }

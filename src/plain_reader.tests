// A second reader, written from the comments on Quoting.new and Quote.new. The claims and the code
// share the real one, so this must use neither that nor Quoting's methods.

import ./conventions { Quote, Quoting }

pub data PlainQuote {
  mark: Char,
  is_doubled: Bool = false,
  escapable: Text = "",
  excluded: Text = "",
}

pub data Rules {
  breaks: Text,
  quotes: List<PlainQuote> = [],
  escape: Char? = none,
  special: Text = "",
  joins_lines: Bool = false,
}

// A line's words, between unquoted breaks. The last one begins at the byte `start`, and ends in
// `quote`.
pub data Split {
  earlier: List<Text> = [],
  last: Text = "",
  start: Int = 0,
  quote: Char? = none,
  is_open: Bool = false,
}

pub fn Rules.split(self, line: Str) -> Split {
  chars = line.char_list()
  var split = Split {}, at = 0
  while at < chars.size {
    char = chars[at]
    at += 1
    split.quote = none
    if @breaks.char_list().has(char) {
      split.earlier.push(replace(edit split.last, ""))
      split.start = line.first_chars(at).size
    } else if @quotes.first_where(quote => quote.mark == char) is some(quote) {
      end = @read_quoted(quote, chars, at, edit split.last)
      split.quote = char
      split.is_open = end is none
      at = end else chars.size
    } else if @escape == char {
      if chars.get(at) is some(next) and not @joins(next) { split.last.push_char(next) }
      at += 1
    } else {
      split.last.push_char(char)
    }
  }

  split
}

fn Rules.joins(self, char: Char) -> Bool { @joins_lines and char == '\n' }

// Adds the quote's contents to `text`, and returns the position after its closing mark, if any.
fn Rules.read_quoted(self, quote: PlainQuote, chars: [Char], start: Int, edit text: Text) -> Int? {
  var at = start
  while at < chars.size {
    char = chars[at]
    if char == quote.mark {
      if not quote.is_doubled or chars.get(at + 1) != char { return at + 1 }
      at += 1
    } else if @escape == char and not quote.escapable.is_empty() {
      next = try chars.get(at + 1)
      if @joins(next) or next == char or quote.escapable.char_list().has(next) {
        if not @joins(next) { text.push_char(next) }
        at += 2
        continue
      }
    }

    text.push_char(char)
    at += 1
  }

  none
}

pub type Breaks = none_at_all | space | comma | shell
pub type Escapable = nothing | dollar | dollar_and_marks
pub data DrawnQuote { is_doubled: Bool, escapable: Escapable, excludes_bang: Bool }

// One of the package's conventions, or any that a caller might describe.
pub type Drawn =
  | posix
  | double_quotes
  | verbatim
  | doubled_only(Breaks, Bool)
  | escaped(Breaks, DrawnQuote?, DrawnQuote?, Bool)

pub fn Drawn.rules(self) -> Rules {
  match self {
    :posix => {
      quotes: List<PlainQuote> = [
        PlainQuote { mark: '\'' },
        PlainQuote { mark: '"', escapable: "\"$`" },
      ]
      Rules {
        breaks: " \t\n;&|<>()",
        quotes,
        escape: '\\',
        special: "$`*?[]\{}#~!^\r",
        joins_lines: true,
      }
    }
    :double_quotes => Rules {
      breaks: " \t\r\n",
      quotes: [PlainQuote { mark: '"', is_doubled: true }],
    }
    :verbatim => Rules { breaks: "" }
    :doubled_only(breaks, has_both) => {
      marks = if has_both { "'\"" } else { "'" }
      Rules {
        breaks: breaks.chars(),
        quotes: marks.char_list().map(mark => PlainQuote { mark, is_doubled: true }),
        special: "*",
      }
    }
    :escaped(breaks, double, single, joins_lines) => {
      var quotes = List<PlainQuote>()
      if double is some(drawn) { quotes.push(drawn.with_mark('"')) }
      if single is some(drawn) { quotes.push(drawn.with_mark('\'')) }
      can_join = not quotes.is_empty()
      Rules {
        breaks: breaks.chars(),
        quotes,
        escape: '\\',
        special: "*$",
        joins_lines: joins_lines and can_join,
      }
    }
  }
}

pub fn Drawn.quoting(self) -> Quoting {
  match self {
    :posix => Quoting.posix()
    :double_quotes => Quoting.double_quotes()
    :verbatim => Quoting.verbatim()
    :doubled_only(_, _) | :escaped(_, _, _, _) => {
      rules = @rules()
      quotes = rules.quotes.map(
        quote => Quote(quote.mark, quote.is_doubled, quote.escapable, quote.excluded)
      )
      Quoting.new(rules.breaks, quotes, rules.escape, rules.special, rules.joins_lines)
    }
  }
}

table Breaks.chars(self) -> Str {
  :none_at_all => ""
  :space       => " "
  :comma       => ","
  :shell       => " ;\n"
}

fn DrawnQuote.with_mark(self, mark: Char) -> PlainQuote {
  escapable = match @escapable {
    :nothing => ""
    :dollar => "$"
    :dollar_and_marks => "$'\""
  }

  PlainQuote {
    mark,
    is_doubled: @is_doubled,
    escapable,
    excluded: if @excludes_bang { "!" } else { "" },
  }
}

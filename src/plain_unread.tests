// The rule for unread parts, written from README.md. The real one keeps a state as it reads, and
// this looks ahead from each opening for its end.

import ./plain_reader { Drawn }

// A part's opening, and its extent in bytes. The end is past the text if it runs to there.
data Span { opening: Text, start: Int, end: Int }

// Whether Tab should refuse the word from `start` to `end` under the POSIX conventions.
pub fn refuses(line: Str, start: Int, end: Int) -> Bool {
  spans(line).any(span => span.holds(start) or (span.opening == "$(" and span.holds(end)))
}

pub fn is_in_part(line: Str, at: Int) -> Bool { spans(line).any(span => span.holds(at)) }

fn Span.holds(self, at: Int) -> Bool { @start < at < @end }

fn spans(line: Str) -> List<Span> {
  rules = Drawn.posix.rules()
  var found = List<Span>(), at = 0, starts_word = true, has_redirection = false
  while at < line.size {
    around: Text = found.last_where(span => span.holds(at))?.opening else ""
    split = rules.split(line.first_bytes(at))
    quote = if split.is_open { split.quote } else { none }
    is_at_line_end = line.get(at + 1) == '\n'
    if line[at] == '\\' and quote != '\'' and not (around == "#" and is_at_line_end) {
      starts_word = starts_word and is_at_line_end
      at += 2
      continue
    }

    var openings = List<Text>()
    if quote == '"' { openings.push("$(") }
    if quote != '\'' and around is not "#" | "`" | "$'" { openings += ["`", `${`, "$["] }
    if around == "$(" or (around == "" and quote is none) {
      openings += ["$'", "(("]
      if starts_word { openings.push("#") }
      if has_redirection { openings.push("\n") }
      if skip(line, at, "<<") is not none { has_redirection = true }
    } else if around == "#" and has_redirection {
      openings.push("\n")
    }

    for opening in openings {
      // Lines aren't joined in a comment.
      if skip(line, at, opening) is some(body) and (around != "#" or body == at + opening.size) {
        found.push(Span { opening, start: at, end: end_of(line, opening, body) else line.size + 1 })
      }
    }

    starts_word = rules.breaks.bytes.has(line[at])
    at += 1
  }

  found
}

// Returns the position after `token`, if that's what the line has at `start` once it's joined.
fn skip(line: Str, start: Int, token: Str) -> Int? {
  var at = start
  for byte in token.bytes {
    while at > start and line.bytes[at..].starts_with("\\\n") { at += 2 }
    if line.get(at) != byte { return none }
    at += 1
  }

  at
}

fn end_of(line: Str, opening: Str, body: Int) -> Int? {
  (closer, bracket) = match opening {
    "#" => ("\n", "")
    "`" => ("`", "")
    "$'" => ("'", "")
    "$(" => (")", "(")
    "((" => ("))", "(")
    `${` => ("}", `{`)
    "$[" => ("]", "[")
    else => return none
  }

  var at = body
  while at < line.size {
    if skip(line, at, closer) is some(end) {
      is_plain = line.bytes[body..at].all(byte => not "'\"`{bracket}".bytes.has(byte))
      return if is_plain { end } else { none }
    }

    at += if line[at] == '\\' and opening != "#" { 2 } else { 1 }
  }

  none
}

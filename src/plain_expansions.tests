// Finds what a shell would expand in one word. It's written from the shell's rules, and uses
// nothing of the package's.

// Returns each bare ~, and each outermost expansion that begins with a $, as it's spelled once
// lines are joined.
pub fn found_in(word: Str) -> List<Text> {
  var found = List<Text>(), quote: u8? = none, at = 0
  while at < word.size {
    byte = word[at]
    if quote == byte {
      quote = none
    } else if quote is none and byte is '\'' | '"' {
      quote = byte
    } else if quote != '\'' and byte == '\\' {
      at += 1
    } else if quote is none and byte == '~' {
      found.push("~")
    } else if quote != '\'' and byte == '$' {
      end = end_of(word, at)
      expansion = word[at..end].replace("\\\n", "")
      if expansion != "$" { found.push(expansion) }
      at = end - 1
    }

    at += 1
  }

  found
}

// Returns the expansion that each $ would begin, even one that's quoted or inside another.
pub fn spelled_in(text: Str) -> List<Text> {
  var spelled = List<Text>()
  for at, byte in text.bytes {
    if byte == '$' { spelled.push(text[at..end_of(text, at)]) }
  }

  spelled
}

pub fn has_brackets(expansion: Str) -> Bool { expansion.get(1) is some('{' | '(' | '[') }

// Brackets that are never closed run to the end.
fn end_of(word: Str, dollar: Int) -> Int {
  var at = after_joins(word, dollar + 1)
  first = word.get(at) else return at
  if first.is_digit() or "$!*#?".bytes.has(first) { return at + 1 }
  closer: u8 = match first {
    '{' => '}'
    '(' => ')'
    '[' => ']'
    else => {
      while word.get(at) is some(byte) and (byte.is_letter() or byte.is_digit() or byte == '_') {
        at = after_joins(word, at + 1)
      }

      return at
    }
  }

  at += 1
  while word.get(at) is some(byte) {
    if byte == closer { return at + 1 }
    at = if byte == '$' { end_of(word, at) } else if byte == '\\' { at + 2 } else { at + 1 }
  }

  word.size
}

fn after_joins(word: Str, start: Int) -> Int {
  var at = start
  while word.bytes[at..].starts_with("\\\n") { at += 2 }
  at
}

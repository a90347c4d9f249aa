// Candidates, which of them match a word, and how far they agree.

import unicode

pub data Candidate {
  // The whole word, without any quoting.
  text: Text,
  // What follows a finished match. One that ends words, such as a space, goes after the closing
  // quote. Any other, such as a folder's /, becomes part of the word.
  suffix: Char? = ' ',
  // What the menu shows in place of the text, such as a file's name without its folder.
  label: Text? = none,
}

pub type Case = sensitive | insensitive

fn Case.is_same(self, a: Char, b: Char) -> Bool {
  a == b or (self is :insensitive and unicode.fold_char(a) == unicode.fold_char(b))
}

// Returns how many characters `a` and `b` start with in common.
fn common_size(case: Case, a: [Char], b: [Char]) -> Int {
  limit = min(a.size, b.size)
  for index in 0..limit {
    if not case.is_same(a[index], b[index]) { return index }
  }

  limit
}

fn is_match(case: Case, typed: [Char], text: Str) -> Bool {
  common_size(case, typed, text.char_list()) == typed.size
}

// Returns the candidates that start with `typed`, in order. Of those with the same text, only the
// first is kept, so that a command that's in two folders still counts as one match.
pub fn matches(case: Case, typed: [Char], candidates: [Candidate]) -> List<Candidate> {
  var seen = Set<Text>(), found = List<Candidate>()
  for candidate in candidates {
    if is_match(case, typed, candidate.text) and not seen.has(candidate.text) {
      seen.add(candidate.text)
      found.push(candidate)
    }
  }

  found
}

// Returns what all the candidates start with, as the first of them spells it.
pub fn shared_prefix(case: Case, candidates: [Candidate]) -> List<Char> {
  require not candidates.is_empty()

  first = candidates[0].text.char_list()
  var size = first.size
  for candidate in candidates {
    size = common_size(case, first[..size], candidate.text.char_list())
    size = whole_graphemes(candidate.text, size)
  }

  first[..size]
}

// Rounds a count of characters down, so that it doesn't split a flag or a letter from its accent.
fn whole_graphemes(text: Str, char_count: Int) -> Int {
  end = unicode.grapheme_start(text, text.first_chars(char_count).size)
  text[..end].char_count()
}

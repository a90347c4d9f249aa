// Candidates, which of them match a word, and how far they agree.
//
// Throughout, a candidate has to start with a `front` and end with a `back`, which is often empty.

import unicode

pub data Candidate {
  // The whole word or piece, without any quoting or its suffix.
  text: Text,
  // What follows a finished match. One that ends words, such as a space, goes after the closing
  // quote. Any other, such as a folder's /, becomes part of the word.
  suffix: Char? = ' ',
  // What the menu shows in place of the text, such as a file's name without its folder.
  label: Text? = none,
  // Whether nothing in the text is meant to expand, as with a file that's really called ~. Its
  // special characters are then quoted even where the person typed them bare.
  is_literal: Bool = false,
}

pub type Case = sensitive | insensitive

fn Case.is_same(self, a: Char, b: Char) -> Bool {
  a == b or (self is :insensitive and unicode.fold_char(a) == unicode.fold_char(b))
}

// Returns how many characters `a` and `b` start with in common.
fn common_size(case: Case, a: [Char], b: [Char]) -> Int {
  claim 0 <= result <= min(a.size, b.size) and starts_with(case, b, a[..result])
  claim result == min(a.size, b.size) or not is_same_letter(case, a[result], b[result])

  limit = min(a.size, b.size)
  for index in 0..limit {
    if not case.is_same(a[index], b[index]) { return index }
  }

  limit
}

pub fn is_match(case: Case, front: [Char], back: [Char], text: [Char]) -> Bool {
  claim result == fits(case, text, front, back)

  front.size + back.size <= text.size
    and common_size(case, front, text) == front.size
    and common_size(case, back, text[text.size - back.size..]) == back.size
}

// Returns the candidates that match, in order. Of those with the same text, only the first is kept,
// so that a command that's in two folders still counts as one match.
pub fn matches(
  case: Case,
  front: [Char],
  back: [Char],
  candidates: [Candidate],
) -> List<Candidate> {
  claim every kept in result {
    candidates.has(kept) and fits(case, kept.text.char_list(), front, back)
  }

  claim has_every_match(case, front, back, candidates, result)
  claim result == distinct_matches(case, front, back, candidates)

  var seen = Set<Text>(), found = List<Candidate>()
  for candidate in candidates {
    invariant every text in seen { found.any(kept => kept.text == text) }
    invariant every kept in found { seen.has(kept.text) }

    if is_match(case, front, back, candidate.text.char_list()) and not seen.has(candidate.text) {
      seen.add(candidate.text)
      found.push(candidate)
    }
  }

  found
}

// Returns which of `starts` is the first from which some candidate matches the rest of `front`, or
// else the last. They're positions in `front`, in order.
pub fn first_start(
  case: Case,
  front: [Char],
  back: [Char],
  starts: [Size],
  candidates: [Candidate],
) -> Int {
  proved require starts.size > 0 and starts.is_sorted()
  proved require every start in starts { start <= front.size }
  claim 0 <= result < starts.size
  claim result == starts.size - 1 or has_match(case, front[starts[result]..], back, candidates)
  claim every index in 0..result {
    not has_match(case, front[starts[index]..], back, candidates)
  }

  var first = starts.size - 1
  for tried, candidate in candidates {
    invariant 0 <= first < starts.size

    // It only moves left, to a start that has a match.
    invariant first == starts.size - 1 or has_match(case, front[starts[first]..], back, candidates)

    // No candidate so far matches from further left.
    invariant every index in 0..first {
      not has_match(case, front[starts[index]..], back, candidates[..tried])
    }

    if first == 0 { break }
    text = candidate.text.char_list()

    // A word with many dividers mustn't slow down every candidate.
    too_early = starts.partition_point(start => front.size - start > text.size)
    for index in too_early..first {
      if is_match(case, front[starts[index]..], back, text) {
        first = index
        break
      }
    }
  }

  first
}

// Returns what all the candidates start with, as the first of them spells it. That leaves out the
// last `back_size` characters of each.
pub fn shared_prefix(case: Case, candidates: [Candidate], back_size: Size = 0) -> List<Char> {
  require not candidates.is_empty()
  claim every candidate in candidates { starts_with(case, candidate.text.char_list(), result) }
  claim every candidate in candidates { result.size + back_size <= candidate.text.char_list().size }
  claim result.is_prefix_of(candidates[0].text.char_list())
  claim every size: Size {
    if is_whole_shared_size(case, candidates, back_size, size) { result.size == size }
  }

  first = candidates[0].text.char_list()
  var size = first.size
  for index, candidate in candidates {
    invariant 0 <= size <= first.size
    invariant every done in candidates[..index] { size + back_size <= done.text.char_list().size }
    invariant every other: Size {
      if all_share(case, candidates, back_size, other) { other <= size }
    }

    text = candidate.text.char_list()
    size = common_size(case, first[..size], text[..text.size - back_size])
  }

  // This waits until the size is known, since the proof can't follow the rounding of a longer one.
  for candidate in candidates { size = whole_graphemes(candidate.text, size) }

  first[..size]
}

// Rounds a count of characters down, so that it doesn't split a flag or a letter from its accent.
pub fn whole_graphemes(text: Str, char_count: Int) -> Int {
  claim 0 <= result <= max(char_count, 0)
  claim if is_between_graphemes(text, char_count) { result == char_count }

  prefix = text.first_chars(char_count)
  end = unicode.grapheme_start(text, prefix.size)
  prove prefix.bytes == text.bytes[..end] + prefix.bytes[end..]
  text[..end].char_count()
}

// What it means for a candidate to match a word.
pub spec fn fits(case: Case, text: [Char], front: [Char], back: [Char]) -> Bool {
  front.size + back.size <= text.size
    and starts_with(case, text, front)
    and starts_with(case, text[text.size - back.size..], back)
}

pub spec fn starts_with(case: Case, text: [Char], prefix: [Char]) -> Bool {
  prefix.size <= text.size
    and every i in 0..prefix.size { is_same_letter(case, prefix[i], text[i]) }
}

pub spec fn has_match(case: Case, front: [Char], back: [Char], candidates: [Candidate]) -> Bool {
  any candidate in candidates { fits(case, candidate.text.char_list(), front, back) }
}

// The candidates that match, in order, without those whose text has come up before.
pub spec fn distinct_matches(
  case: Case,
  front: [Char],
  back: [Char],
  candidates: [Candidate],
) -> [Candidate] {
  last = candidates.last() else return []
  earlier = distinct_matches(case, front, back, candidates[..candidates.size - 1])
  is_repeat = earlier.any(kept => kept.text == last.text)
  if fits(case, last.text.char_list(), front, back) and not is_repeat {
    earlier + [last]
  } else {
    earlier
  }
}

// Whether the candidates have exactly `size` characters in common before their backs, and a cut
// there would split nothing that a person sees as one character.
pub spec fn is_whole_shared_size(
  case: Case,
  candidates: [Candidate],
  back_size: Int,
  size: Int,
) -> Bool {
  all_share(case, candidates, back_size, size)
    and not all_share(case, candidates, back_size, size + 1)
    and every candidate in candidates { is_between_graphemes(candidate.text, size) }
}

spec fn all_share(case: Case, candidates: [Candidate], back_size: Int, size: Int) -> Bool {
  if candidates.size == 0 { return false }
  first = candidates[0].text.char_list()
  0 <= size <= first.size and every candidate in candidates {
    text = candidate.text.char_list()
    size + back_size <= text.size and starts_with(case, text, first[..size])
  }
}

spec fn is_between_graphemes(text: Str, char_count: Int) -> Bool {
  if char_count < 0 or char_count > text.char_count() { return false }
  offset = text.first_chars(char_count).size
  unicode.grapheme_start(text, offset) == offset
}

spec fn is_same_letter(case: Case, a: Char, b: Char) -> Bool {
  match case {
    :sensitive => a == b
    :insensitive => unicode.fold_char(a) == unicode.fold_char(b)
  }
}

spec fn has_every_match(
  case: Case,
  front: [Char],
  back: [Char],
  candidates: [Candidate],
  found: [Candidate],
) -> Bool {
  every candidate in candidates {
    if fits(case, candidate.text.char_list(), front, back) {
      found.any(kept => kept.text == candidate.text)
    }
  }
}

// The rules for matching and extending in the middle of a name, written from README.md and
// NOTES.md on unquoted text. Only ASCII letters have a case here.

import ./helpers { fold }
import ./matching { Candidate, Case }
import ./plain_pieces
import ./plain_reader { Rules }

// Returns the text before the caret, for a line that ends with the caret's word.
pub fn text_before(rules: Rules, line: Str, caret: Int) -> Text {
  text = rules.split(line[..caret]).last
  next = line[caret..].first_chars(1)
  longer = rules.split(line[..caret + next.size]).last
  if next != `\` and longer.starts_with(text + `\`) { text + `\` } else { text }
}

// A word without its tail. `heads` are the starts of `front` that a piece may follow, in order.
pub data Typed { case: Case, heads: List<Text>, front: Text, back: Text }

pub data Found { head: Text = "", matches: List<Candidate> = [], is_split: Bool = false }

pub fn Typed.find(self, candidates: [Candidate]) -> Found {
  for is_split in [false, true] {
    for head in @heads {
      var matches = List<Candidate>()
      for candidate in candidates {
        text = fold(@case, candidate.text)
        rest = text.strip_prefix(fold(@case, @front[head.size..])) else continue
        fits = if is_split {
          rest.ends_with(fold(@case, @back))
        } else {
          rest.starts_with(fold(@case, @back))
        }

        if fits and matches.all(other => other.text != candidate.text) { matches.push(candidate) }
      }

      if not matches.is_empty() { return Found { head, matches, is_split } }
    }
  }

  Found {}
}

// Returns what a split piece's front grows to, if the rewritten piece has no unread part.
pub fn Typed.longer_front(self, rules: Rules, dividers: Str, candidates: [Candidate]) -> Text? {
  Found { head, matches, .. } = @find(candidates)
  var longer = Typed { ..self, heads: @heads.filter(other => other.size <= head.size), front: head }

  var longest: Text? = none
  for char in matches[0].text.chars {
    longer.front.push_char(char)
    if plain_pieces.is_divider(rules, dividers, char) { longer.heads.push(longer.front) }
    front = longer.front[head.size..]
    is_shared = matches.all(other => {
      fold(@case, other.text[..other.text.size - @back.size]).starts_with(fold(@case, front))
    })

    next = longer.find(candidates)
    keeps_all = next.head == head and matches.all(other => next.matches.has(other))
    if longer.front.size > @front.size and is_shared and keeps_all { longest = front }
  }

  longest
}

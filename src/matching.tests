import ./helpers { candidates_of }

fn matched(case: Case, front: Str, texts: [Str], back: Str = "") -> Text {
  found = matches(case, front.char_list(), back.char_list(), candidates_of(texts))
  found.map(candidate => candidate.text).join(" ")
}

fn shared(case: Case, texts: [Str]) -> Text {
  Text.from_chars(shared_prefix(case, candidates_of(texts)))
}

test "matches keep their order, and lose their repeats" {
  expect matched(:sensitive, "ma", ["map", "m", "Make", "ma", "map", "ama"]) == "map ma"
  expect matched(:insensitive, "éc", ["École", "ecu", "éCU"]) == "École éCU"
  expect matched(:sensitive, "", ["b", "a"]) == "b a"
}

test "a match ends with the back, which doesn't overlap the front" {
  names = ["aba", "abba", "abxba", "abbax", "xabba", "ABxBA", ""]
  expect matched(:sensitive, "ab", names, "ba") == "abba abxba"
  expect matched(:insensitive, "ab", names, "ba") == "abba abxba ABxBA"
  expect matched(:sensitive, "", names, "bba") == "abba xabba"
}

test "the shared prefix is the longest that all have" {
  expect shared(:sensitive, ["maple", "mapping", "map"]) == "map"
  expect shared(:sensitive, ["README", "Readme"]) == "R"
  expect shared(:insensitive, ["README.md", "Readme.txt"]) == "README."
  expect shared(:sensitive, ["a", ""]) == ""
}

test "letters that differ only in case may differ in size" {
  expect shared(:insensitive, ["\u{212a}elvin", "kelp"]) == "\u{212a}el"
}

test "the shared prefix doesn't split what a person sees as one character" {
  expect shared(:sensitive, ["café", "cafè"]) == "caf"
  expect shared(:sensitive, ["cafes", "cafe\u{301}"]) == "caf"
  expect shared(:sensitive, ["to🇩🇪", "to🇩🇰"]) == "to"
}

// The proofs leave out where a cut has to move back, so this compares that with a plain search.
test "the shared prefix is the longest run of whole graphemes that all have" {
  tokens = ["", "e", "\u{301}", "🇩", "🇪", "\r", "\n", "\u{200d}", "👩"]
  start = each(tokens) + each(tokens)
  for first in tokens {
    for second in tokens {
      for third in tokens {
        texts = [start + first + "e", start + second + first, start + third]
        split = texts.map(text => unicode.graphemes(text).list())
        var expected = ""
        for index, grapheme in split[0] {
          if not split.all(graphemes => graphemes.get(index) == grapheme) { break }
          expected += grapheme
        }

        expect shared(:sensitive, texts.map(text => text[..])) == expected
      }
    }
  }
}

import ./helpers { candidates_of }

fn matched(case: Case, typed: Str, texts: [Str]) -> Text {
  matches(case, typed.char_list(), candidates_of(texts)).map(found => found.text).join(" ")
}

fn shared(case: Case, texts: [Str]) -> Text {
  Text.from_chars(shared_prefix(case, candidates_of(texts)))
}

test "matches keep their order, and lose their repeats" {
  expect matched(:sensitive, "ma", ["map", "m", "Make", "ma", "map", "ama"]) == "map ma"
  expect matched(:insensitive, "éc", ["École", "ecu", "éCU"]) == "École éCU"
  expect matched(:sensitive, "", ["b", "a"]) == "b a"
}

test "the shared prefix is the longest that all have" {
  expect shared(:sensitive, ["maple", "mapping", "map"]) == "map"
  expect shared(:sensitive, ["README", "Readme"]) == "R"
  expect shared(:insensitive, ["README.md", "Readme.txt"]) == "README."
  expect shared(:sensitive, ["a", ""]) == ""
}

test "letters that differ only in case may differ in size" {
  expect shared(:insensitive, ["\u{212a}elvin", "kelp"]) == "\u{212a}el"
}

test "the shared prefix doesn't split what a person sees as one character" {
  expect shared(:sensitive, ["café", "cafè"]) == "caf"
  expect shared(:sensitive, ["cafes", "cafe\u{301}"]) == "caf"
  expect shared(:sensitive, ["to🇩🇪", "to🇩🇰"]) == "to"
}

test "a character can't have two roles" {
  quote = Quote('"', is_doubled: true)
  expect Quoting.new(" \\", escape: '\\') fails :two_roles('\\')
  expect Quoting.new(" \"", [quote]) fails :two_roles('"')
  expect Quoting.new(" ", [quote], '"') fails :two_roles('"')
  expect Quoting.new(" ", [quote, quote]) fails :two_roles('"')
  expect Quoting.new(" ", [quote], '\n', joins_lines: true) fails :two_roles('\n')
}

test "conventions that can't express some character are refused" {
  expect Quoting.new(" ") fails :cannot_protect(' ')
  expect Quoting.new("", special: "*") fails :cannot_protect('*')
  expect Quoting.new(" ", escape: '\\', joins_lines: true) fails :cannot_protect('\n')

  quote = each(Quote('"'), Quote('"', true, escapable: "$"), Quote('"', true, excluded: "!"))
  expect Quoting.new(" ", [quote]) fails :needs_escape('"')
}

test "a quote can't leave a newline to an escape that would remove it" {
  quotes: List<Quote> = [Quote('"'), Quote('\'', excluded: "\n")]
  expect Quoting.new(" \n", quotes, '\\', joins_lines: true) fails :cannot_protect('\n')
  expect Quoting.new(" \n", quotes, '\\').excludes('\'', '\n')
}

expect "{InvalidQuoting.cannot_protect('\n')}" == "there's no way to put U+000A in a word"

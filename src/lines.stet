// The line that's being edited, together with its caret.

// The line is kept in two halves, so its caret can't be out of range or inside a character.
pub type Line { internal before: List<Char>, internal after: List<Char> }

pub Line is Equal

pub data InvalidCaret { caret: Int }

pub InvalidCaret is Shown {
  fn text(self) -> Text {
    "a caret at byte {@caret} is outside the line or inside a character"
  }
}

// The caret is an offset in bytes, from 0 to the size of the text.
pub fn Line.new(text: Str, caret: Int) -> Line fails InvalidCaret {
  before = text.slice(0, caret) else fail InvalidCaret { caret }
  Line.around_caret(before, text[caret..])
}

// Makes a line from the text on each side of its caret.
pub fn Line.around_caret(before: Str, after: Str = "") -> Line {
  Line { before: before.char_list(), after: after.char_list() }
}

pub fn Line.text(self) -> Text { Text.from_chars(@before + @after) }

// Returns the caret's offset in bytes.
pub fn Line.caret(self) -> Int { utf8_size(@before) }

internal fn utf8_size(chars: [Char]) -> Int { chars.sum(char => char.utf8_size()) }

// A pretend shell prompt. It takes keys as arguments, and prints the screen after each one.
// TAB, SHIFT-TAB, UP, DOWN, LEFT, RIGHT, ENTER and ESC are keys, and anything else is typed. With
// no menu, LEFT and RIGHT move the caret.
import completion { Candidate, Line, Options, Quoting, Reply, Session }

const width = 40
const menu_height = 5

const paths: List<Text> = [
  "notes.txt",
  "Summer photos",
  "Summer photos/beach.jpg",
  "Summer photos/Bo's boat.jpg",
  "Summer photos/café.jpg",
  "Summer photos/dunes (1).jpg",
  "Summer photos/dunes (2).jpg",
]

const tour: List<Text> = ["open 'Su", "TAB", "TAB", "TAB", "TAB", "RIGHT", "ESC", "B", "TAB", ";"]

fn new_session() -> Session { Session(Quoting.posix(), Options { dividers: "=:,/" }) }

// Lists the folder that the word's last path is in. The session finds the piece, and matches it.
fn candidates_for(word: Str) -> List<Candidate> {
  path_start = (word.bytes.find_last_where(byte => byte is '=' | ':' | ',') else -1) + 1
  folder = folder_of(word[path_start..])
  paths.filter(path => folder_of(path) == folder).map(path => {
    is_folder = paths.any(other => other.starts_with("{path}/"))
    Candidate {
      text: path[folder.size..],
      suffix: if is_folder { '/' } else { ' ' },
      is_literal: true,
    }
  })
}

// Returns the path through its last /, if it has one.
fn folder_of(path: Str) -> Str { path[..(path.find_last('/') else -1) + 1] }

// Moves the caret by one character, unless it's at that end of the line.
fn with_caret_moved(line: Line, is_forward: Bool) -> Line {
  text = line.text()
  var caret = line.caret()
  if is_forward {
    caret += text[caret..].first_chars(1).size
  } else if text[..caret].char_list().last() is some(char) {
    caret -= char.utf8_size()
  }

  Line.around_caret(text[..caret], text[caret..])
}

fn handle(edit session: Session, take shown: Reply, key: Str) -> Reply {
  line = shown.line
  match key {
    "TAB" => session.tab(line, candidates_for(session.word(line).text_before_caret()))
    "SHIFT-TAB" => session.back_tab(line, candidates_for(session.word(line).text_before_caret()))
    "UP" => session.move(line, :up, width)
    "DOWN" => session.move(line, :down, width)
    "LEFT" | "RIGHT" if shown.menu is none => session.reset(with_caret_moved(line, key == "RIGHT"))
    "LEFT" => session.move(line, :left, width)
    "RIGHT" => session.move(line, :right, width)
    "ENTER" => if shown.menu is none { session.remove_suffix(line) } else { session.accept(line) }
    "ESC" => session.cancel(line)
    else => {
      var reply = shown
      for char in key.chars { reply = session.type_char(reply.line, char) }
      reply
    }
  }
}

fn draw(key: Str, shown: Reply) {
  var text = shown.line.text()
  text.insert(shown.line.caret(), "▏")
  Console.print("{key.pad_end(10)}$ {text}")

  menu = shown.menu else return
  for row in menu.page(width, menu_height) {
    // The brackets take up the gap between columns.
    cells = row.map(cell => if cell.is_selected { "[{cell.text}]" } else { " {cell.text} " })
    Console.print(" ".repeat(11) + cells.join("").trim_end())
  }
}

fn main() {
  keys = Env.args().map(arg => arg.utf8_lossy())
  var session = new_session()
  var shown = session.reset(Line.around_caret(""))
  for key in if keys.is_empty() { tour } else { keys } {
    shown = handle(edit session, shown, key)
    draw(key, shown)
  }
}

// Reads the text of a sketch into a grid of lines and labels.
import unicode
import ./numbers { Distance, read_distance }

// Both count from 0. A column is a place on the screen, so a wide character takes two.
pub data Position { row: Int, column: Int }

pub fn Position.text(self) -> Text { "line {@row + 1}, column {@column + 1}" }

// Why a sketch is refused, in words for the person who drew it.
pub data Problem { at: Position?, message: Text }

pub fn problem(at: Position, message: Str) -> Problem { Problem { at, message } }

pub type Axis = horizontal | vertical | rising | falling

pub table Stroke | symbol: u8 | axis: Axis  | is_dotted: Bool {
  dash           | '-'        | :horizontal | false
  bar            | '|'        | :vertical   | false
  slash          | '/'        | :rising     | false
  backslash      | '\\'       | :falling    | false
  dot            | '.'        | :horizontal | true
  colon          | ':'        | :vertical   | true
}

pub type Meaning = entrance | marker(Distance) | home(Text) | bracket(Text) | note

pub data Label { at: Position, text: Text, width: Size, meaning: Meaning }

// Each cell that a label covers holds the label's index.
pub type Cell = blank | stroke(Stroke) | corner | label(Size)

pub type Sketch { pub readonly rows: List<List<Cell>>, pub readonly labels: List<Label> }

// The grid is blank beyond its edges.
pub fn Sketch.cell(self, at: Position) -> Cell {
  row = @rows.get(at.row) else return :blank
  row.get(at.column) else :blank
}

pub fn Label.positions(self) -> List<Position> {
  List.filled_by(@width, offset => Position { row: @at.row, column: @at.column + offset })
}

// Returns the start of `rest`, from its opening symbol to the closing one.
fn enclosed(rest: Str, closing: Str, at: Position) -> Str {
  opening = rest[..1]
  if rest[1..].cut_text(closing) is (inside, some(_)) and not inside.contains(opening) {
    return rest[..inside.size + 2]
  }

  fail problem(at, "this {opening} needs a {closing} after it, on the same line")
}

// Returns the bracket that `rest` starts with. Parentheses after its amount hold the name of an
// excused home, so a [ or a ] in them is part of that name.
fn leading_bracket(rest: Str, at: Position) -> Str {
  var is_past_amount = false, is_in_home = false
  for offset in 1..rest.size {
    match rest[offset] {
      '$' => is_past_amount = true
      '(' if is_in_home => break
      '(' => is_in_home = is_past_amount
      ')' => is_in_home = false
      '[' if not is_in_home => break
      ']' if not is_in_home => return rest[..offset + 1]
      else => {}
    }
  }

  // Something was left open. If it's a home, that's reported when the bracket's words are read.
  enclosed(rest, "]", at)
}

fn inside(token: Str) -> Str { unicode.trim(token[1..token.size - 1]) }

// A point or a comma is only part of the number if a digit follows, so that dots can start a
// driveway.
fn leading_number(rest: Str) -> Str {
  var end = 0
  while rest.get(end) is some(byte) {
    is_separator = byte is '.' | ',' and rest.get(end + 1) is some('0'..='9')
    if not byte.is_digit() and not is_separator { break }
    end += 1
  }

  rest[..end]
}

// Returns the text of the label that `rest` starts with, and what it means.
fn read_label(rest: Str, at: Position) -> (Str, Meaning) {
  match rest[0] {
    '(' => {
      token = enclosed(rest, ")", at)
      if inside(token).is_empty() { fail problem(at, "this home needs a name") }
      (token, :home(inside(token)))
    }
    '[' => {
      token = leading_bracket(rest, at)
      (token, :bracket(inside(token)))
    }
    '"' => (enclosed(rest, "\"", at), :note)
    '0'..='9' => {
      token = leading_number(rest)
      distance = read_distance(token)
        else fail problem(at, "can't read {token} as a distance, such as 1,200 or 0.125")
      (token, :marker(distance))
    }
    else => {
      (word, _) = unicode.split_prefix_where(rest, char => unicode.is_letter(char))
      if unicode.equals_no_case(word, "ENTRANCE") { return (word, :entrance) }
      unknown = if word.is_empty() { unicode.first_graphemes(rest, 1) } else { word }
      fail problem(
        at,
        "can't read \"{unknown}\"; put a home in (parentheses), and a note or a unit in \"quotes\"",
      )
    }
  }
}

fn drawn_cell(byte: u8) -> Cell? {
  if byte == ' ' { return :blank }
  if byte == '+' { return :corner }
  :stroke(try Stroke.all.first_where(stroke => stroke.symbol == byte))
}

fn Sketch.add_row(edit self, line: Str) {
  row = @rows.size
  if line.has('\t') {
    fail Problem { at: none, message: "line {row + 1} has a tab; line things up with spaces" }
  }

  // Statements repeat the sketch, so it mustn't be able to send commands to a terminal.
  if line.chars.any(char => char.is_unsafe_to_print()) {
    fail Problem { at: none, message: "line {row + 1} has a control character" }
  }

  var cells = List<Cell>(), offset = 0
  while offset < line.size {
    if drawn_cell(line[offset]) is some(cell) {
      cells.push(cell)
      offset += 1
      continue
    }

    at = Position { row, column: cells.size }
    (token, meaning) = read_label(line[offset..], at)
    width = unicode.display_width(token)
    cells.grow_by(width, :label(@labels.size))
    @labels.push(Label { at, text: token, width, meaning })
    offset += token.size
  }

  @rows.push(cells)
}

// Takes out what editors add unseen: a byte-order mark, and spaces that don't break.
pub fn plain_text(text: Str) -> Text { text.trim_prefix("\u{feff}").replace("\u{a0}", " ") }

// Splits a file into lines of plain text, with no spaces at their ends.
pub fn plain_lines(text: Str) -> List<Text> {
  plain_text(text).lines().map(line => Text(line.trim_end()))
}

pub fn read_sketch(text: Str) -> Sketch {
  var sketch = Sketch { rows: [], labels: [] }
  for line in plain_lines(text) { sketch.add_row(line) }
  sketch
}

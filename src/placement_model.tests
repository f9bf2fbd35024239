// Puts a bracket at every place in a crowded sketch, and checks who pays for it. What's drawn at
// each place comes from a key that's written by hand, and not from the program's tracing.
import ./accounts { read_accounts }

const sketch = [
  `ENTRANCE--200------------------400----------------+`,
  `           |                                      |`,
  `           +--300--------------+                 500`,
  `                                \                 |`,
  `                               450                |`,
  `                                |                 |`,
  `                       (Chen)..600      (Diaz)...600`,
]

// A small letter is a line of one branch, a capital is a marker on it, and a digit is its home.
const key = [
  `             aaaaaaaaaaaaaaaaaaAAAbbbbbbbbbbbbbbbbb`,
  `           p                                      b`,
  `           pppPPPqqqqqqqqqqqqqqq                 BBB`,
  `                                q                 c`,
  `                               QQQ                c`,
  `                                r                 c`,
  `                       22222222RRR      111111111CCC`,
]

// A line of the key, with the home that its branch leads to and the distances that it runs between.
data Part { letter: u8, home: Text, from: Int, to: Int }

const parts: List<Part> = [
  Part { letter: 'a', home: "Diaz", from: 200, to: 400 },
  Part { letter: 'b', home: "Diaz", from: 400, to: 500 },
  Part { letter: 'c', home: "Diaz", from: 500, to: 600 },
  Part { letter: 'p', home: "Chen", from: 200, to: 300 },
  Part { letter: 'q', home: "Chen", from: 300, to: 450 },
  Part { letter: 'r', home: "Chen", from: 450, to: 600 },
]

const page_width = 96

// Adds two blank lines above and below, and blanks to the right.
fn page(rows: [Str]) -> List<Text> {
  margin = List.filled(2, " ".repeat(page_width))
  margin + rows.map(row => row.pad_end(page_width)) + margin
}

// A sketch with a bracket in it, and the key's letters for all that's beside the bracket.
data Placement { row: Int, column: Int, rows: List<Text>, beside: Text }

// Returns every way to put the bracket where nothing is drawn.
fn placements(drawing: [Str], drawing_key: [Str], bracket: Str) -> List<Placement> {
  drawn = page(drawing)
  letters = page(drawing_key)
  var found = List<Placement>()
  for row in 1..drawn.size - 1 {
    for start in 2..page_width - bracket.size - 2 {
      end = start + bracket.size
      if not drawn[row][start..end].is_blank() { continue }
      var rows = copy drawn
      rows[row] = drawn[row][..start] + bracket + drawn[row][end..]

      // README.md says: on the line above or below, or at most one space to the side.
      beside = letters[row - 1][start..end]
        + letters[row + 1][start..end]
        + letters[row][start - 2..end + 2]
      found.push(Placement { row, column: start, rows, beside })
    }
  }

  found
}

// Returns the homes that owe something, which is nobody if the sketch is refused.
fn payers(rows: [Text]) -> List<Text> {
  accounts = read_accounts(rows.join("\n")) catch _ { return [] }
  var names = List<Text>()
  for at, home in accounts.layout.road.homes {
    if accounts.owed_by(at) > 0 { names.push(home.name) }
  }

  names
}

// Who should pay for work past the fork. Its bracket has to be beside a line that has some of its
// distances, and beside nothing at all of the other branch.
fn payer(beside: Str, from: Int, to: Int) -> Text? {
  line =
    try parts.first_where(part => beside.has(part.letter) and part.from < to and from < part.to)
  other_branch = if line.home == "Diaz" { "pqrPQR2" } else { "abcABC1" }
  if other_branch.bytes.any(letter => beside.has(letter)) { none } else { line.home }
}

test "wherever a bracket is, it's charged only if it's beside one branch, which has its distances" {
  from = each(200, 300, 400, 450, 500)
  to = each(300, 350, 450, 500, 600)
  if from >= to { return }

  for Placement { row, column, rows, beside } in placements(sketch, key, "[R {from}-{to} $6]") {
    expected: List<Text> = if payer(beside, from, to) is some(home) { [home] } else { [] }
    expect "at {row},{column}: {payers(rows)}" == "at {row},{column}: {expected}"
  }
}

test "wherever two brackets are stacked, they're charged only if each is beside one branch" {
  (upper_from, lower_from) = (each(250, 350, 550), each(250, 350, 550))
  shift = each(-9, 0, 2)
  upper = "[R {upper_from}-{upper_from + 10} $6]"
  lower = "[S {lower_from}-{lower_from + 10} $6]"

  // The second row is repeated, to make room for a stack between the branches.
  (drawing, drawing_key) = (sketch[..2] + sketch[1..], key[..2] + key[1..])
  letters = page(drawing_key)
  lower_places = placements(drawing, drawing_key, lower)
  for above in placements(drawing, drawing_key, upper) {
    below = lower_places.first_where(
      it => (it.row, it.column) == (above.row + 1, above.column + shift)
    ) else continue
    var rows = copy above.rows
    rows[below.row] = below.rows[below.row]

    // Where they overlap, each is also beside what's on the far side of the other.
    start = max(above.column, below.column)
    end = min(above.column + upper.size, below.column + lower.size)
    beyond = letters[above.row - 1][start..end] + letters[below.row + 1][start..end]

    var expected = List<Text>()
    if payer(above.beside + beyond, upper_from, upper_from + 10) is some(first)
        and payer(below.beside + beyond, lower_from, lower_from + 10) is some(second) {
      expected = Set.of([first, second]).keys().sorted()
    }

    place = "at {above.row},{above.column}"
    expect "{place}: {payers(rows)}" == "{place}: {expected}"
  }
}

// The main road runs to Diaz. Homes of every kind are drawn a line away from it, and some beside a
// part that they don't use.
const lane = [
  `          +.............(Ames)    +.....(Brook)   (Evans)-----+`,
  `          :                       :                           |`,
  `ENTRANCE-100---------------------200-------------------------400----------------600..(Diaz)`,
  `                                  |                                    (Gray)`,
  `(Chen)...........................400----------------.....(Fox)            :`,
  `                                  |                                       :`,
  `                                  +--------------------------------------700`,
]

// A digit is a line of the main road, and x is the side branch. A home's initial is its name as a
// capital, and its driveway as a small letter.
const lane_key = [
  `          aaaaaaaaaaaaaaAAAAAA    bbbbbbBBBBBBB   EEEEEEEeeeeee`,
  `          a                       b                           e`,
  `        1   222222222222222222222   3333333333333333333333333   4444444444444444   ddDDDDDD`,
  `                                  x                                    GGGGGG`,
  `CCCCCCcccccccccccccccccccccccccccxxxfffffffffffffffffffffFFFFF            g`,
  `                                  x                                       g`,
  `                                  xxxxxxxxxxxxxxxxxxxxxxxxxxxxxxxxxxxxxxxxxx`,
]

const lane_lines: List<(u8, Int, Int)> = [
  ('1', 0, 100),
  ('2', 100, 200),
  ('3', 200, 400),
  ('4', 400, 600),
]

const lane_fork = 200

// `joins` is the distance at which a home's way out comes onto the main road.
data Neighbor { name: Text, joins: Int, is_on_side_branch: Bool = false }

const neighbors: List<Neighbor> = [
  Neighbor { name: "Ames", joins: 100 },
  Neighbor { name: "Brook", joins: 200 },
  Neighbor { name: "Chen", joins: 200, is_on_side_branch: true },
  Neighbor { name: "Diaz", joins: 600 },
  Neighbor { name: "Evans", joins: 400 },
  Neighbor { name: "Fox", joins: 200, is_on_side_branch: true },
  Neighbor { name: "Gray", joins: 200, is_on_side_branch: true },
]

// Returns the home whose driveway a sketch is refused for, if it is.
fn blamed(rows: [Text]) -> Text? {
  _ = read_accounts(rows.join("\n")) catch problem {
    return Text((try problem.message.cut_text("driveway of (").1).cut(')').0)
  }

  none
}

test "a bracket by the road is refused just for another branch's home, or a driveway it runs past" {
  from = each(0, 150, 200, 300, 450)
  to = each(100, 101, 200, 201, 400, 401, 600)
  if from >= to { return }

  for Placement { row, column, rows, beside } in placements(lane, lane_key, "[R {from}-{to} $6]") {
    // The tests above check which road a bracket means. Here it has to be plainly the main one.
    is_past_fork = to > lane_fork
    is_by_work = lane_lines.any(((letter, start, end)) => {
      beside.has(letter) and start < to and from < end and (end > lane_fork) == is_past_fork
    })

    if not is_by_work { continue }
    if is_past_fork and beside.has('x') {
      expect "at {row},{column}: {payers(rows)}" == "at {row},{column}: []"
      continue
    }

    missing_some = neighbors.filter(home => home.joins < to)
    on_other_branch = missing_some.filter(home => {
      home.is_on_side_branch and beside.lower_ascii().has(home.name[0].lower_ascii())
    })

    run_past = missing_some.filter(home => beside.has(home.name[0].lower_ascii()))
    too_near = if on_other_branch.is_empty() { run_past } else { on_other_branch }

    var expected = List<Text>()
    if too_near.is_empty() {
      expected = neighbors.filter(it => from < it.joins).map(it => it.name)
    }

    expect "at {row},{column}: {payers(rows).sorted()}" == "at {row},{column}: {expected}"
    expect too_near.is_empty() or too_near.any(home => blamed(rows) == home.name)
  }
}

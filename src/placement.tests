// Puts a bracket at every place in a crowded sketch, and checks who pays for it. What's drawn at
// each place comes from a key that's written by hand, and not from the program's tracing.
import ./accounts { read_accounts }

const sketch = [
  `ENTRANCE--200------------------400----------------+`,
  `           |                                      |`,
  `           +--300--------------+                 500`,
  `                                \                 |`,
  `                               450                |`,
  `                                |                 |`,
  `                       (Chen)..600      (Diaz)...600`,
]

// A small letter is a line of one branch, and a capital is a marker on it.
const key = [
  `             aaaaaaaaaaaaaaaaaaAAAbbbbbbbbbbbbbbbbb`,
  `           p                                      b`,
  `           pppPPPqqqqqqqqqqqqqqq                 BBB`,
  `                                q                 c`,
  `                               QQQ                c`,
  `                                r                 c`,
  `                               RRR               CCC`,
]

// `from` and `to` give the road that a part could stand for. A marker has road on both sides.
data Part { letter: u8, home: Text, from: Int, to: Int }

const parts: List<Part> = [
  Part { letter: 'a', home: "Diaz", from: 200, to: 400 },
  Part { letter: 'A', home: "Diaz", from: 200, to: 500 },
  Part { letter: 'b', home: "Diaz", from: 400, to: 500 },
  Part { letter: 'B', home: "Diaz", from: 400, to: 600 },
  Part { letter: 'c', home: "Diaz", from: 500, to: 600 },
  Part { letter: 'C', home: "Diaz", from: 500, to: 600 },
  Part { letter: 'p', home: "Chen", from: 200, to: 300 },
  Part { letter: 'P', home: "Chen", from: 200, to: 450 },
  Part { letter: 'q', home: "Chen", from: 300, to: 450 },
  Part { letter: 'Q', home: "Chen", from: 300, to: 600 },
  Part { letter: 'r', home: "Chen", from: 450, to: 600 },
  Part { letter: 'R', home: "Chen", from: 450, to: 600 },
]

const page_width = 68

// Adds two blank lines above and below, and blanks to the right.
fn page(rows: [Str]) -> List<Text> {
  margin = List.filled(2, " ".repeat(page_width))
  margin + rows.map(row => row.pad_end(page_width)) + margin
}

// Returns the homes that owe something, which is nobody if the sketch is refused.
fn payers(rows: [Text]) -> List<Text> {
  accounts = read_accounts(rows.join("\n")) catch _ { return [] }
  var names = List<Text>()
  for at, home in accounts.layout.road.homes {
    if accounts.owed_by(at) > 0 { names.push(home.name) }
  }

  names
}

test "wherever a bracket is, it's charged only if it's beside one branch that has its distances" {
  from = each(200, 300, 400, 450, 500)
  to = each(300, 350, 450, 500, 600)
  if from >= to { return }

  bracket = "[R {from}-{to} $6]"
  drawn = page(sketch)
  letters = page(key)
  for row in 1..drawn.size - 1 {
    for start in 2..page_width - bracket.size - 2 {
      end = start + bracket.size
      if not drawn[row][start..end].is_blank() { continue }
      var rows = copy drawn
      rows[row] = drawn[row][..start] + bracket + drawn[row][end..]

      // README.md says: on the line above or below, or at most one space to the side.
      beside = letters[row - 1][start..end]
        + letters[row + 1][start..end]
        + letters[row][start - 2..end + 2]
      meant = parts.filter(part => beside.has(part.letter) and part.from < to and from < part.to)
      line = meant.first_where(part => part.letter is 'a'..='z')
      var expected = List<Text>()
      if line is some(part) and meant.all(it => it.home == part.home) { expected.push(part.home) }
      expect "at {row},{start}: {payers(rows)}" == "at {row},{start}: {expected}"
    }
  }
}

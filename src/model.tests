// Draws generated roads, and compares their statements with a model that's written from SPEC.md.
// The model doesn't cut anything into pieces. It asks who drives over each single foot of the work.
import ./accounts { read_accounts }
import ./statements { statement }

type Pick = Int where 0 <= it <= 20
type Gap = Int where 0 <= it <= 3
data Growth { from: Pick, gap: Gap, has_home: Bool }
type Growths = List<Growth> where 1 <= it.size <= 9
data Choice { beside: Pick, from: Pick, to: Pick }
type Choices = List<Choice> where 1 <= it.size <= 3

// Spot 0 is the entrance. Spot n's home, if it has one, is called Hn.
data Spot { parent: Int, feet: Int, has_home: Bool }
data Work { beside: Int, from: Int, to: Int }

// Any number of homes up to 10 divides this.
const even_cents = 2520

fn children(spots: [Spot], parent: Int) -> List<Int> {
  List.filled_by(spots.size, at => at).filter(at => at > 0 and spots[at].parent == parent)
}

// A spot has room in the drawing for two branches. The last spot always has a home.
fn grow(growths: [Growth]) -> List<Spot> {
  var spots: List<Spot> = [Spot { parent: 0, feet: 0, has_home: growths[0].has_home }]
  for at, growth in growths {
    var parent = at - growth.from % spots.size
    if children(spots, parent).size == 2 { parent = at }
    has_home = growth.has_home or at == growths.size - 1
    spots.push(Spot { parent, feet: spots[parent].feet + growth.gap, has_home })
  }

  spots
}

// Each work ends on the stretch that it's beside, and may start anywhere before that.
fn plan(spots: [Spot], choices: [Choice]) -> List<Work> {
  var works = List<Work>()
  for choice in choices {
    beside = spots.size - 1 - choice.beside % (spots.size - 1)
    start = spots[spots[beside].parent].feet
    if start == spots[beside].feet or works.any(work => work.beside == beside) { continue }
    to = start + 1 + choice.to % (spots[beside].feet - start)
    works.push(Work { beside, from: choice.from % to, to })
  }

  works
}

fn way_out(spots: [Spot], start: Int) -> List<Int> {
  if start == 0 { [] } else { way_out(spots, spots[start].parent) + [start] }
}

// Returns each foot of road on the way out, as the spot that it leads to and its distance.
fn feet_driven(spots: [Spot], start: Int) -> List<(Int, Int)> {
  var feet = List<(Int, Int)>()
  for at in way_out(spots, start) {
    for foot in spots[spots[at].parent].feet..spots[at].feet { feet.push((at, foot)) }
  }

  feet
}

fn feet_repaired(spots: [Spot], works: [Work]) -> List<(Int, Int)> {
  works.flat_map(work => feet_driven(spots, work.beside).filter(it => work.from <= it.1 < work.to))
}

fn homes(spots: [Spot]) -> List<Int> {
  List.filled_by(spots.size, at => at).filter(at => spots[at].has_home)
}

fn drivers(spots: [Spot], foot: (Int, Int)) -> List<Int> {
  homes(spots).filter(home => feet_driven(spots, home).has(foot))
}

fn write(edit canvas: List<List<u8>>, row: Int, column: Int, text: Str) {
  canvas.grow_to(max(canvas.size, row + 1), [])
  canvas[row].grow_to(max(canvas[row].size, column + text.size), ' ')
  for at, byte in text.bytes { canvas[row][column + at] = byte }
}

fn draw(spots: [Spot], works: [Work], cents: Int, starred: Int? = none) -> Text {
  route = if starred is some(home) { way_out(spots, home) } else { [] }
  var canvas = List<List<u8>>(), rows = List.filled(spots.size, 2), last_row = 2
  var waiting: List<Int> = [0]
  while waiting.pop() is some(at) {
    waiting.append(children(spots, at).reversed())
    parent = spots[at].parent
    column = 40 * way_out(spots, at).size
    if at > 0 {
      lit = route.has(at)
      goes_straight = children(spots, parent)[0] == at
      if not goes_straight { last_row += 5 }
      rows[at] = last_row
      indent = if goes_straight {
        if parent == 0 { 8 } else { "{spots[parent].feet}".size }
      } else {
        1
      }

      write(
        edit canvas,
        last_row,
        column - 40 + indent,
        (if lit { "#" } else { "-" }).repeat(40 - indent),
      )
      for row in rows[parent] + 1..=last_row {
        write(
          edit canvas,
          row,
          column - 40,
          if lit { "#" } else if row < last_row { "|" } else { "+" },
        )
      }
    }

    write(edit canvas, last_row, column, if at == 0 { "ENTRANCE" } else { "{spots[at].feet}" })
    if spots[at].has_home {
      write(edit canvas, last_row - 1, column, if starred == at { "#" } else { ":" })
      write(edit canvas, last_row - 2, column, if starred == at { "*H{at}*" } else { "(H{at})" })
    }

    for index, work in works {
      if work.beside != at { continue }
      amount = if index == 0 { " ${cents / 100}.{(cents % 100).zero_pad(2)}" } else { "" }
      write(edit canvas, last_row + 1, column - 31, "[R {work.from}-{work.to}{amount}]")
    }
  }

  canvas.map(line => "{line.utf8_lossy()}\n").join("")
}

// Returns each home's statement by its spot, or none if the sketch is refused.
fn statements(sketch: Str) -> Map<Int, Text>? {
  accounts = read_accounts(sketch) catch _ { return none }
  var by_spot = Map<Int, Text>()
  for at, home in accounts.layout.road.homes {
    by_spot[home.name[1..].to_int() else panic("it's Hn")] = statement(accounts, at)
  }

  by_spot
}

fn cents_owed(text: Str) -> Int {
  (_, some(rest)) = text.cut_text("You owe $") else panic("a statement has a total")
  rest.trim_suffix(" in all.\n").replace(",", "").replace(".", "").to_int() else panic("a number")
}

test "statements match the model" (growths: Growths, choices: Choices, amount: u16, is_even: Bool) {
  spots = grow(growths)
  works = plan(spots, choices)
  feet = feet_repaired(spots, works)
  cents = if is_even or feet.is_empty() {
    Int(amount) * feet.size * even_cents
  } else {
    Int(amount)
  }

  printed = statements(draw(spots, works, cents))
  if Set.of(feet).size < feet.size or feet.any(foot => drivers(spots, foot).is_empty()) {
    expect printed is none
    return
  }

  by_spot = printed else panic("a sound sketch was refused")
  expect by_spot.keys().sorted() == homes(spots)
  expect by_spot.values().sum(text => cents_owed(text)) == cents
  for home, text in by_spot {
    expect text.contains("\n\n{draw(spots, works, cents, home)}\n")

    // Both sides are scaled up by the same factor, so that the exact share is a whole number.
    driven = feet.filter(foot => drivers(spots, foot).has(home))
    scale = max(feet.size, 1) * even_cents
    exact = driven.sum(foot => cents * even_cents / drivers(spots, foot).size)
    error = (cents_owed(text) * scale - exact).abs()

    // An uneven bill is rounded by less than a cent, at most twice for each foot driven.
    roundings = if is_even { 0 } else { 2 * driven.size }
    expect error <= roundings * scale
  }
}

test "a marker that decreases anywhere stops the calculation" (growths: Growths, pick: Pick) {
  var spots = grow(growths)
  at = 1 + pick % (spots.size - 1)
  if spots[spots[at].parent].feet == 0 { return }
  spots[at].feet = spots[spots[at].parent].feet - 1
  message = {
    _ = read_accounts(draw(spots, [], 0))
    Text("accepted")
  } catch problem {
    problem.message
  }

  expect message.ends_with("distances can't decrease away from the entrance")
}

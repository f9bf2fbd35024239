// Draws generated roads, and compares their statements with a model that's written from SPEC.md.
// The model doesn't cut anything into pieces. It asks who drives over each single foot of the work.
import ./accounts { read_accounts }
import ./generated { Choices, Growths, Pick, Spot, Style, Work, draw, grow, plan, way_out }
import ./statements { statement }

// Any number of homes up to 10 divides this.
const even_cents = 2520

// Returns each foot of road on the way out, as the spot that it leads to and its distance.
fn feet_driven(spots: [Spot], start: Int) -> List<(Int, Int)> {
  var feet = List<(Int, Int)>()
  for at in way_out(spots, start) {
    for foot in spots[spots[at].parent].feet..spots[at].feet { feet.push((at, foot)) }
  }

  feet
}

fn feet_repaired(spots: [Spot], works: [Work]) -> List<(Int, Int)> {
  works.flat_map(work => feet_driven(spots, work.beside).filter(it => work.from <= it.1 < work.to))
}

fn homes(spots: [Spot]) -> List<Int> {
  List.filled_by(spots.size, at => at).filter(at => spots[at].has_home)
}

fn drivers(spots: [Spot], foot: (Int, Int)) -> List<Int> {
  homes(spots).filter(home => feet_driven(spots, home).has(foot))
}

// Returns each home's statement by its spot, or none if the sketch is refused.
fn statements(sketch: Str) -> Map<Int, Text>? {
  accounts = read_accounts(sketch) catch _ { return none }
  var by_spot = Map<Int, Text>()
  for at, home in accounts.layout.road.homes {
    by_spot[home.name[1..].to_int() else panic("it's Hn")] = statement(accounts, at)
  }

  by_spot
}

fn cents_owed(text: Str) -> Int {
  (_, some(rest)) = text.cut_text("You owe $") else panic("a statement has a total")
  rest.trim_suffix(" in all.\n").replace(",", "").replace(".", "").to_int() else panic("a number")
}

test "statements match the model" (
  growths: Growths,
  choices: Choices,
  amount: u16,
  is_even: Bool,
  style: Style,
) {
  spots = grow(growths)
  works = plan(spots, choices)
  feet = feet_repaired(spots, works)
  cents = if is_even or feet.is_empty() {
    Int(amount) * feet.size * even_cents
  } else {
    Int(amount)
  }

  printed = statements(draw(spots, works, cents, style))
  if Set.of(feet).size < feet.size or feet.any(foot => drivers(spots, foot).is_empty()) {
    expect printed is none
    return
  }

  by_spot = printed else panic("a sound sketch was refused")
  expect by_spot.keys().sorted() == homes(spots)
  expect by_spot.values().sum(text => cents_owed(text)) == cents
  for home, text in by_spot {
    expect text.contains("\n\n{draw(spots, works, cents, style, home)}\n")

    // Both sides are scaled up by the same factor, so that the exact share is a whole number.
    driven = feet.filter(foot => drivers(spots, foot).has(home))
    scale = max(feet.size, 1) * even_cents
    exact = driven.sum(foot => cents * even_cents / drivers(spots, foot).size)
    error = (cents_owed(text) * scale - exact).abs()

    // An uneven bill is rounded by less than a cent, at most twice for each foot driven.
    roundings = if is_even { 0 } else { 2 * driven.size }
    expect error <= roundings * scale
  }
}

test "a marker that decreases anywhere stops the calculation" (
  growths: Growths,
  pick: Pick,
  style: Style,
) {
  var spots = grow(growths)
  at = 1 + pick % (spots.size - 1)
  if spots[spots[at].parent].feet == 0 { return }
  spots[at].feet = spots[spots[at].parent].feet - 1
  message = {
    _ = read_accounts(draw(spots, [], 0, style))
    Text("accepted")
  } catch problem {
    problem.message
  }

  expect message.ends_with("distances can't decrease away from the entrance")
}

// Draws generated roads, and compares their statements with a model that's written from SPEC.md.
// The model doesn't cut anything into pieces. It asks who drives over each single foot of the work.
import ./accounts { read_accounts }
import ./bills { Bill }
import ./generated {
  Growths, Job, Orders, Pick, Style, draw, feet_repaired, grow, homes, is_sound, payers, plan,
  sound_plan,
}
import ./statements { statement }

// Any number of homes up to 10 divides this.
const even_cents = 2520

const amount_symbols = ascii_set("0123456789,.")

// Returns each home's statement by its spot, or none if the sketch is refused.
fn statements(sketch: Str) -> Map<Int, Text>? {
  accounts = read_accounts(sketch) catch _ { return none }
  var by_spot = Map<Int, Text>()
  for at, home in accounts.layout.road.homes {
    by_spot[home.name[1..].to_int() else panic("it's Hn")] = statement(accounts, at)
  }

  by_spot
}

// Reads the amount that comes after `lead` in a statement.
fn cents_after(text: Str, lead: Str) -> Int? {
  rest = try text.cut_text(lead).1
  rest[..rest.skip(0, amount_symbols)].replace(",", "").replace(".", "").to_int()
}

fn cents_paid(text: Str, job: Job) -> Int {
  (_, some(rest)) =
    text.cut_text("\n{job.name}, a bill of ") else panic("a statement has each bill")
  line = rest.cut('\n').0
  if line.ends_with("not on your way out") or line.ends_with("you are excused") { return 0 }
  cents_after(line, "you pay $") else panic("a bill that's on the way out has a share")
}

test "a sketch is refused just when a bill counts road twice, or has road with nobody to pay" (
  growths: Growths,
  orders: Orders,
  style: Style,
) {
  spots = grow(growths)
  jobs = plan(spots, orders)
  expect (statements(draw(spots, jobs, style)) is not none) == jobs.all(job => is_sound(spots, job))
}

test "statements match the model" (growths: Growths, orders: Orders, is_even: Bool, style: Style) {
  spots = grow(growths)
  var jobs = sound_plan(spots, orders)
  if is_even {
    for edit job in jobs {
      job.cents *= feet_repaired(spots, job.works).size * even_cents
    }
  }

  by_spot = statements(draw(spots, jobs, style)) else panic("a sound sketch was refused")
  expect by_spot.keys().sorted() == homes(spots)
  for home, text in by_spot {
    expect text.contains("\n\n{draw(spots, jobs, style, home)}\n")
    expect cents_after(text, "You owe $") == jobs.sum(job => cents_paid(text, job))
  }

  for job in jobs {
    expect by_spot.values().sum(text => cents_paid(text, job)) == job.cents
    feet = feet_repaired(spots, job.works)
    for home, text in by_spot {
      // Both sides are scaled up by the same factor, so that the exact share is a whole number.
      driven = feet.filter(foot => payers(spots, job, foot).has(home))
      scale = feet.size * even_cents
      exact = driven.sum(foot => job.cents * even_cents / payers(spots, job, foot).size)
      error = (cents_paid(text, job) * scale - exact).abs()

      // An uneven bill is rounded by less than a cent, at most twice for each foot driven.
      roundings = if is_even { 0 } else { 2 * driven.size }
      expect error <= roundings * scale
    }
  }
}

fn bill_called(name: Str, sketch: Str) -> Bill {
  read_accounts(sketch).bills.first_where(bill => bill.repair.name == name)
    else panic("each job has a bill")
}

test "excusing homes changes no other bill, and none of this one's pieces or costs" (
  growths: Growths,
  orders: Orders,
  style: Style,
) {
  spots = grow(growths)
  jobs = sound_plan(spots, orders)
  sketch = draw(spots, jobs, style)
  for changed in jobs {
    unexcused = jobs.map(job => if job == changed { Job { ..job, excused: [] } } else { job })
    for job in jobs {
      before = bill_called(job.name, draw(spots, unexcused, style))
      after = bill_called(job.name, sketch)
      expect after.pieces.map(it => (it.stretch, it.cost))
        == before.pieces.map(it => (it.stretch, it.cost))
      if job != changed { expect after.owed == before.owed }
    }
  }
}

test "a marker that decreases anywhere stops the calculation" (
  growths: Growths,
  pick: Pick,
  style: Style,
) {
  var spots = grow(growths)
  at = 1 + pick % (spots.size - 1)
  if spots[spots[at].parent].feet == 0 { return }
  spots[at].feet = spots[spots[at].parent].feet - 1
  message = {
    _ = read_accounts(draw(spots, [], style))
    Text("accepted")
  } catch problem {
    problem.message
  }

  expect message.ends_with("distances can't decrease away from the entrance")
}

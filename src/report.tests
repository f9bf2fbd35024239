// Compares the whole report for generated sketches, to the cent, with a model that's written from
// SPEC.md and the rounding rules in NOTES.md. The model works from the road and not its drawing, so
// this also shows that the drawing never moves a cent.
import ./accounts { read_accounts }
import ./generated {
  Growths, Job, Orders, Spot, Style, children, draw, drivers, feet_repaired, grow, homes, is_sound,
  plan,
}
import ./statements { statement }
import ./summary { summary }

// `users` are in the order of the homes, and `paid` has each one's cents by its spot.
data Run { from: Int, to: Int, users: List<Int>, cents: Int = 0, paid: Map<Int, Int> = Map() }
data Divided { job: Job, runs: List<Run> }

fn in_order(spots: [Spot], some_homes: [Int]) -> List<Int> {
  some_homes.sorted_by(home => (spots[home].feet, home))
}

// Whether there's a driveway or a fork between a foot of one stretch and the next foot, which may
// be on a later stretch.
fn has_junction(spots: [Spot], earlier: Int, later: Int) -> Bool {
  if earlier == later { return false }
  at = spots[later].parent
  spots[at].has_home or children(spots, at).size > 1 or has_junction(spots, earlier, at)
}

// Joins each work's feet into runs, from the entrance outward, and then by their first homes.
fn runs_of(spots: [Spot], job: Job) -> List<Run> {
  var runs = List<Run>()
  for work in job.works {
    feet = feet_repaired(spots, [work])
    for at, foot in feet {
      if at == 0 or has_junction(spots, feet[at - 1].0, foot.0) {
        runs.push(Run { from: foot.1, to: foot.1, users: in_order(spots, drivers(spots, foot)) })
      }

      runs[runs.size - 1].to += 1
    }
  }

  runs.sorted_by(run => (run.from, spots[run.users[0]].feet, run.users[0]))
}

// Rounds everything down, and then hands out the leftover cents one at a time.
fn divided(spots: [Spot], job: Job) -> Divided {
  var runs = runs_of(spots, job), lost = List<Int>(), odd_cents = List.filled(spots.size, 0)
  length = feet_repaired(spots, job.works).size
  for edit run in runs {
    run.cents = job.cents * (run.to - run.from) / length
    lost.push(job.cents * (run.to - run.from) % length)
  }

  while runs.sum(run => run.cents) < job.cents {
    at = lost.find(lost.max() else panic("a job has a run")) else panic("it's one of them")
    runs[at].cents += 1
    lost[at] = -1
  }

  for edit run in runs {
    for home in run.users { run.paid[home] = run.cents / run.users.size }
    var waiting = copy run.users
    while run.paid.values().sum() < run.cents {
      at = waiting.find_min_by(home => odd_cents[home]) else panic("fewer cents than homes")
      home = waiting.remove(at)
      run.paid.increment(home)
      odd_cents[home] += 1
    }
  }

  Divided { job, runs }
}

fn Divided.paid_by(self, home: Int) -> Int { @runs.sum(run => run.paid.get(home) else 0) }
fn Divided.is_used_by(self, home: Int) -> Bool { @runs.any(run => run.users.has(home)) }
fn dollars(cents: Int) -> Text { "${(cents / 100).with_commas()}.{(cents % 100).zero_pad(2)}" }
fn Run.text(self) -> Text { "{@from} {@to} {@to - @from} {dollars(@cents)}" }

fn model_summary(spots: [Spot], bills: [Divided]) -> List<Text> {
  everyone = in_order(spots, homes(spots))
  var lines = List<Text>()
  for bill in bills {
    lines.push("{bill.job.name}: {dollars(bill.job.cents)}")
    lines.push("From To Length Cost Shared by")
    for run in bill.runs {
      names = run.users.first_items(5).map(home => "H{home}").join(", ")
      more = if run.users.size > 5 { " and {run.users.size - 5} more" } else { "" }
      lines.push("{run.text()} {names}{more}")
    }

    lines.push("Home Share")
    for home in everyone {
      if bill.is_used_by(home) { lines.push("H{home} {dollars(bill.paid_by(home))}") }
    }
  }

  lines.push("All repairs: {dollars(bills.sum(bill => bill.job.cents))}")
  lines.push("Home Owes")
  for home in everyone {
    lines.push("H{home} {dollars(bills.sum(bill => bill.paid_by(home)))}")
  }

  lines
}

fn model_statement(spots: [Spot], bills: [Divided], home: Int) -> List<Text> {
  var lines: List<Text> = [
    "Statement for H{home}",
    "Your driveway meets the road at {spots[home].feet}. Your way out is drawn with #.",
  ]
  for bill in bills {
    title = "{bill.job.name}, a bill of {dollars(bill.job.cents)}"
    if not bill.is_used_by(home) {
      lines.push("{title}: not on your way out")
      continue
    }

    lines.push("{title}: you pay {dollars(bill.paid_by(home))}")
    lines.push("From To Length Cost Homes Your share")
    for run in bill.runs {
      share = run.paid.get(home) else continue
      lines.push("{run.text()} {run.users.size} {dollars(share)}")
    }
  }

  lines + ["You owe {dollars(bills.sum(bill => bill.paid_by(home)))} in all."]
}

// Leaves out padding, blank lines and underlines, which the examples check.
fn wording(text: Str) -> List<Text> {
  text.lines()
    .filter(line => not line.is_blank() and not line.starts_with("="))
    .map(line => line.words().list().join(" "))
}

// The drawing decides the order of the summary's pieces that start at one distance.
fn with_ties_sorted(lines: [Text]) -> List<Text> {
  lines.chunks_by(line => Text(line.cut(' ').0)).flat_map(tied => tied.sorted())
}

test "the report matches the model" (growths: Growths, orders: Orders, style: Style) {
  spots = grow(growths)
  jobs = plan(spots, orders).filter(job => is_sound(spots, job))
  sketch = draw(spots, jobs, style)
  in_reading_order =
    jobs.sorted_by(job => sketch.bytes.find_bytes("[{job.name} ") else panic("it's drawn"))
  bills = in_reading_order.map(job => divided(spots, job))

  accounts = read_accounts(sketch)
  expect with_ties_sorted(wording(summary(accounts)))
    == with_ties_sorted(model_summary(spots, bills))
  for at, home in in_order(spots, homes(spots)) {
    (above, below) = statement(accounts, at).cut_text(draw(spots, jobs, style, home))
    expect below is not none
    expect wording(above) + wording(below else "") == model_statement(spots, bills, home)
  }
}

// Compares the whole report for generated sketches, to the cent, with a model that's written from
// SPEC.md and the rounding rules in NOTES.md. The model works from the road and not its drawing, so
// this also shows that the drawing never moves a cent.
import ./accounts { Accounts, read_accounts }
import ./generated {
  Growths, Job, Orders, Pick, Spot, Style, children, draw, drivers, feet_repaired, grow, homes,
  payers, sound_plan,
}
import ./payments { read_ledger }
import ./settlement { settle }
import ./statements { statement }
import ./summary { summary }

// `users` are in the order of the homes, and `paid` has each one's cents by its spot. `first` is
// the first home beyond the run, even if it's excused.
data Run {
  from: Int,
  to: Int,
  first: Int,
  users: List<Int>,
  cents: Int = 0,
  paid: Map<Int, Int> = Map(),
}

data Divided { job: Job, runs: List<Run> }

fn in_order(spots: [Spot], some_homes: [Int]) -> List<Int> {
  some_homes.sorted_by(home => (spots[home].feet, home))
}

// Whether there's a driveway or a fork between a foot of one line and the next foot, which may
// be on a later line.
fn has_junction(spots: [Spot], earlier: Int, later: Int) -> Bool {
  if earlier == later { return false }
  at = spots[later].parent
  spots[at].has_home or children(spots, at).size > 1 or has_junction(spots, earlier, at)
}

// Joins each work's feet into runs, from the entrance outward, and then by their first homes.
fn runs_of(spots: [Spot], job: Job) -> List<Run> {
  var runs = List<Run>()
  for work in job.works {
    feet = feet_repaired(spots, [work])
    for at, foot in feet {
      if at == 0 or has_junction(spots, feet[at - 1].0, foot.0) {
        first = in_order(spots, drivers(spots, foot))[0]
        users = in_order(spots, payers(spots, job, foot))
        runs.push(Run { from: foot.1, to: foot.1, first, users })
      }

      runs[runs.size - 1].to += 1
    }
  }

  runs.sorted_by(run => (run.from, spots[run.first].feet, run.first))
}

// Rounds everything down, and then hands out the leftover cents one at a time.
fn divided(spots: [Spot], job: Job) -> Divided {
  var runs = runs_of(spots, job), lost = List<Int>(), odd_cents = List.filled(spots.size, 0)
  length = feet_repaired(spots, job.works).size
  for edit run in runs {
    run.cents = job.cents * (run.to - run.from) / length
    lost.push(job.cents * (run.to - run.from) % length)
  }

  while runs.sum(run => run.cents) < job.cents {
    at = lost.find(lost.max() else panic("a job has a run")) else panic("it's one of them")
    runs[at].cents += 1
    lost[at] = -1
  }

  for edit run in runs {
    for home in run.users { run.paid[home] = run.cents / run.users.size }
    var waiting = copy run.users
    while run.paid.values().sum() < run.cents {
      at = waiting.find_min_by(home => odd_cents[home]) else panic("fewer cents than homes")
      home = waiting.remove(at)
      run.paid.increment(home)
      odd_cents[home] += 1
    }
  }

  Divided { job, runs }
}

fn Divided.paid_by(self, home: Int) -> Int { @runs.sum(run => run.paid.get(home) else 0) }
fn Divided.is_used_by(self, home: Int) -> Bool { @runs.any(run => run.users.has(home)) }
fn dollars(cents: Int) -> Text { "${(cents / 100).with_commas()}.{(cents % 100).zero_pad(2)}" }
fn Run.text(self) -> Text { "{@from} {@to} {@to - @from} {dollars(@cents)}" }

fn model_summary(spots: [Spot], bills: [Divided]) -> List<Text> {
  everyone = in_order(spots, homes(spots))
  var lines = List<Text>()
  for bill in bills {
    lines.push("{bill.job.name}: {dollars(bill.job.cents)}")
    lines.push("From To Length Cost Shared by")
    for run in bill.runs {
      names = run.users.first_items(5).map(home => "H{home}").join(", ")
      more = if run.users.size > 5 { " and {run.users.size - 5} more" } else { "" }
      lines.push("{run.text()} {names}{more}")
    }

    lines.push("Home Share")
    for home in everyone {
      if bill.is_used_by(home) { lines.push("H{home} {dollars(bill.paid_by(home))}") }
    }
  }

  lines.push("All repairs: {dollars(bills.sum(bill => bill.job.cents))}")
  lines.push("Home Owes")
  for home in everyone {
    lines.push("H{home} {dollars(bills.sum(bill => bill.paid_by(home)))}")
  }

  lines
}

fn model_statement(spots: [Spot], bills: [Divided], home: Int) -> List<Text> {
  var lines: List<Text> = [
    "Statement for H{home}",
    "Your driveway meets the road at {spots[home].feet}. Your way out is drawn with #.",
  ]
  for bill in bills {
    title = "{bill.job.name}, a bill of {dollars(bill.job.cents)}"
    if bill.job.excused.has(home) {
      lines.push("{title}: you are excused")
      continue
    }

    if not bill.is_used_by(home) {
      lines.push("{title}: not on your way out")
      continue
    }

    lines.push("{title}: you pay {dollars(bill.paid_by(home))}")
    lines.push("From To Length Cost Homes Your share")
    for run in bill.runs {
      share = run.paid.get(home) else continue
      lines.push("{run.text()} {run.users.size} {dollars(share)}")
    }
  }

  lines + ["You owe {dollars(bills.sum(bill => bill.paid_by(home)))} in all."]
}

// Leaves out padding, blank lines and underlines, which the examples check.
fn wording(text: Str) -> List<Text> {
  text.lines()
    .filter(line => not line.is_blank() and not line.starts_with("="))
    .map(line => line.words().list().join(" "))
}

// The drawing decides the order of the summary's pieces that start at one distance.
fn with_ties_sorted(lines: [Text]) -> List<Text> {
  lines.chunks_by(line => Text(line.cut(' ').0)).flat_map(tied => tied.sorted())
}

fn in_reading_order(jobs: [Job], sketch: Str) -> List<Job> {
  jobs.sorted_by(job => sketch.bytes.find_bytes("[{job.name} ") else panic("it's drawn"))
}

test "the report matches the model" (growths: Growths, orders: Orders, style: Style) {
  spots = grow(growths)
  jobs = sound_plan(spots, orders)
  sketch = draw(spots, jobs, style)
  bills = in_reading_order(jobs, sketch).map(job => divided(spots, job))

  accounts = read_accounts(sketch)
  expect with_ties_sorted(wording(summary(accounts)))
    == with_ties_sorted(model_summary(spots, bills))
  for at, home in in_order(spots, homes(spots)) {
    (above, below) = statement(accounts, at).cut_text(draw(spots, jobs, style, home))
    expect below is not none
    expect wording(above) + wording(below else "") == model_statement(spots, bills, home)
  }
}

// The model of payments is written from README.md. It keeps no totals, and names each party as the
// file does, as in "(H1)" or "[R]".
data Transfer { from: Text, cents: Int, to: Text }

fn Transfer.text(self, verb: Str) -> Text {
  "{@from} {verb} {dollars(@cents)} {if @to.starts_with("[") { "for" } else { "to" }} {@to}"
}

fn sent_by(transfers: [Transfer], name: Str) -> Int {
  transfers.filter(it => it.from == name).sum(it => it.cents)
}

fn sent_to(transfers: [Transfer], name: Str) -> Int {
  transfers.filter(it => it.to == name).sum(it => it.cents)
}

fn share_of(bills: [Divided], home: Int) -> Int { bills.sum(bill => bill.paid_by(home)) }

fn balance(bills: [Divided], transfers: [Transfer], home: Int) -> Int {
  share_of(bills, home) - sent_by(transfers, "(H{home})") + sent_to(transfers, "(H{home})")
}

fn model_list(everyone: [Int], bills: [Divided], made: [Transfer]) -> List<Transfer> {
  var list = List<Transfer>()
  for bill in bills {
    to = "[{bill.job.name}]"
    payer = everyone.filter(home => everyone.all(it => bill.paid_by(it) <= bill.paid_by(home)))[0]
    cents = bill.job.cents - sent_to(made, to)
    if cents > 0 { list.push(Transfer { from: "(H{payer})", cents, to }) }
  }

  loop {
    so_far = made + list
    [from, ..] = everyone.filter(home => balance(bills, so_far, home) > 0) else return list
    to = everyone.filter(home => balance(bills, so_far, home) < 0)[0]
    cents = min(balance(bills, so_far, from), -balance(bills, so_far, to))
    list.push(Transfer { from: "(H{from})", cents, to: "(H{to})" })
  }
}

fn model_settling_up(everyone: [Int], bills: [Divided], made: [Transfer]) -> List<Text> {
  var lines: List<Text> = ["Settling up", "Home Share Paid Received Balance"]
  for home in everyone {
    amounts = [share_of(bills, home), sent_by(made, "(H{home})"), sent_to(made, "(H{home})")]
    left = balance(bills, made, home)
    signed = if left < 0 { "-{dollars(-left)}" } else { dollars(left) }
    lines.push("H{home} {amounts.map(cents => dollars(cents)).join(" ")} {signed}")
  }

  list = model_list(everyone, bills, made)
  lines
    + if list.is_empty() { ["Nothing is left to pay."] } else { list.map(it => it.text("pays")) }
}

fn model_ending(everyone: [Int], bills: [Divided], made: [Transfer], home: Int) -> List<Text> {
  name = "(H{home})"
  left = balance(bills, made, home)
  var lines: List<Text> = ["Your share is {dollars(share_of(bills, home))} in all."]
  lines.append(made.filter(it => it.from == name or it.to == name).map(it => it.text("paid")))
  lines.push(match left.sign() {
    1 => "You still owe {dollars(left)}."
    -1 => "You are owed {dollars(-left)}."
    else => "Your balance is $0.00."
  })

  list = model_list(everyone, bills, made)
  lines + list.filter(it => it.from == name or it.to == name).map(it => it.text("pays"))
}

fn bad_line(file: Str, accounts: Accounts) -> Int? {
  _ = read_ledger(file, accounts) catch e { return e.number }
  none
}

// An entry is either any payment at all, or one from the list.
type Entry = any_payment(Pick, u16, Pick) | listed(Pick)
type Entries = List<Entry> where it.size <= 8

test "with payments, the report matches the model" (
  growths: Growths,
  orders: Orders,
  style: Style,
  entries: Entries,
) {
  spots = grow(growths)
  jobs = sound_plan(spots, orders)
  sketch = draw(spots, jobs, style)
  bills = in_reading_order(jobs, sketch).map(job => divided(spots, job))
  everyone = in_order(spots, homes(spots))
  parties = everyone.map(home => "(H{home})") + jobs.map(job => "[{job.name}]")

  accounts = read_accounts(sketch)
  var made = List<Transfer>(), file = ""
  for entry in entries {
    list = model_list(everyone, bills, made)
    next = match entry {
      :any_payment(from, cents, to) => Transfer {
        from: parties[from % everyone.size],
        cents,
        to: parties[to % parties.size],
      }
      :listed(pick) => if list.is_empty() { continue } else { list[pick % list.size] }
    }

    longer = "{file}{next.text("paid")}\n"
    if next.from == next.to or jobs.any(job => sent_to(made + [next], "[{job.name}]") > job.cents) {
      expect bad_line(longer, accounts) == made.size + 1
    } else {
      made.push(next)
      file = longer
    }
  }

  settlement = settle(read_ledger(file, accounts))
  expect wording(summary(accounts, settlement))
    == wording(summary(accounts)) + model_settling_up(everyone, bills, made)
  for at, home in everyone {
    before = statement(accounts, at).cut_text("You owe").0
    expect wording(statement(accounts, at, settlement))
      == wording(before) + model_ending(everyone, bills, made, home)
  }
}

// Works out what everyone owes, from the text of a sketch.
import unicode
import ./bills { Bill, Repair, Unused, divide }
import ./brackets { Bracket, check_first_distances, read_brackets }
import ./numbers { Usd, span_text }
import ./road { Point, Road }
import ./sketch { Problem, Sketch, problem, read_sketch }
import ./trace { Layout, trace_road }

// `total` is the sum of the bills. It fits in a Usd, so any household's sum does too.
pub type Accounts {
  pub readonly sketch: Sketch,
  pub readonly layout: Layout,
  pub readonly bills: List<Bill>,
  pub readonly total: Usd,
}
  claim every bill in @bills {
    bill.is_fair(@layout.road) and bill.charges_no_road_twice(@layout.road)
  }
  claim @total.units == @bills.sum(bill => bill.repair.amount.units)

pub spec fn Accounts.cents_owed_by(self, home: Int) -> Int {
  @bills.sum(bill => (bill.owed.get(home) else 0).units)
}

pub fn Accounts.owed_by(self, home: Size) -> Usd {
  claim result.units == @cents_owed_by(home)

  @bills.sum(bill => bill.owed[home])
}

// What the households owe in all adds up to the total of the bills.
pub proof fn totals_add_up(accounts: Accounts) {
  claim range_list(0, accounts.layout.road.homes.size).sum(home => accounts.cents_owed_by(home))
    == accounts.total.units

  sum_by_rows_or_columns(
    range_list(0, accounts.layout.road.homes.size),
    accounts.bills,
    (home, bill) => (bill.owed.get(home) else 0).units,
    home => accounts.cents_owed_by(home),
    bill => bill.repair.amount.units,
  )
}

spec fn cents_written(brackets: [Bracket]) -> Int {
  brackets.sum(bracket => (bracket.amount else 0).units)
}

spec fn Accounts.leaves_out_none_of(self, brackets: [Bracket]) -> Bool {
  @total.units == cents_written(brackets) and every bracket in brackets {
    any bill in @bills { bill.repair.stretches.has(bracket.stretch) }
  }
}

spec fn brackets_called(name: Str, brackets: [Bracket]) -> [Bracket] {
  brackets.filter(bracket => unicode.name_key(bracket.name) == unicode.name_key(name))
}

// A home is excused from a bill just if a bracket with that bill's name excuses it.
spec fn Accounts.excuses_as_written(self, brackets: [Bracket]) -> Bool {
  every bill in @bills {
    every home: Size {
      bill.repair.excused.has(home)
        == brackets_called(bill.repair.name, brackets).any(bracket => bracket.excused.has(home))
    }
  }
}

// Brackets with the same name are one repair. The repairs are in reading order.
fn group_by_name(brackets: [Bracket]) -> List<List<Bracket>> {
  claim result.sum(group => cents_written(group)) == cents_written(brackets)
  claim every bracket in brackets {
    any group in result { group.has(bracket) }
  }

  claim every group in result {
    group.size > 0 and group == brackets_called(group[0].name, brackets)
  }

  groups = brackets.group_by(bracket => unicode.name_key(bracket.name))
  proof sum_by_groups(
    brackets,
    bracket => unicode.name_key(bracket.name),
    groups,
    bracket => (bracket.amount else 0).units,
  )
  groups.values()
}

// An amount that's written twice could be one bill or two, so it's refused.
fn amount_of(group: [Bracket]) -> Usd {
  claim succeeds == (group.count(bracket => bracket.amount is not none) == 1)
  claim if succeeds { result.units == cents_written(group) }

  priced = group.filter(bracket => bracket.amount is not none)
  if priced is [first, second, ..] {
    fail problem(
      second.at,
      "{first.name} already has an amount, at {first.at.text()}; "
        + "write it once for one bill, or use another name for a second bill",
    )
  }

  priced.first()?.amount
    else fail problem(group[0].at, "{group[0].name} needs an amount, such as $1,200.00")
}

fn check_no_overlap(road: Road, group: [Bracket]) {
  claim succeeds == every point: Point { group.count(it => it.stretch.covers(point, road)) <= 1 }

  for index, bracket in group {
    invariant every point: Point {
      group[..index].count(it => it.stretch.covers(point, road)) <= 1
    }

    if group[..index].first_where(it => it.stretch.overlaps(bracket.stretch, road)) is some(other) {
      fail problem(
        bracket.at,
        "some of this road is already in the bracket for {other.name} at {other.at.text()}",
      )
    }
  }
}

fn nobody_to_charge(road: Road, group: [Bracket], unused: Unused) -> Problem {
  bracket = group.first_where(it => it.stretch.overlaps(unused.stretch, road))
    else panic("a piece is part of one of its repair's brackets")
  ending = match unused.reason {
    :no_home_beyond => ""
    :all_excused => "; every home beyond it is excused, and so doesn't count"
  }

  problem(
    bracket.at,
    "no home's way out crosses {span_text(unused.stretch.from, unused.stretch.to)}, "
      + "so nobody can be charged for that part of {bracket.name}{ending}",
  )
}

fn bill_for(road: Road, group: [Bracket]) -> Bill {
  claim if succeeds { result.is_fair(road) and result.charges_no_road_twice(road) }
  claim if succeeds {
    result.repair.stretches == group.map(bracket => bracket.stretch)
      and result.repair.amount.units == cents_written(group)
  }

  claim if succeeds {
    result.repair.name == group[0].name and every home: Size {
      result.repair.excused.has(home) == group.any(bracket => bracket.excused.has(home))
    }
  }

  check_no_overlap(road, group)
  stretches = group.map(bracket => bracket.stretch)
  excused = group.flat_map(bracket => bracket.excused)
  repair = Repair { name: group[0].name, amount: amount_of(group), stretches, excused }
  divide(road, repair) catch unused { fail nobody_to_charge(road, group, unused) }
}

fn charge(take sketch: Sketch, take layout: Layout, brackets: [Bracket]) -> Accounts {
  claim if succeeds {
    identical(result.sketch, old sketch) and identical(result.layout, old layout)
  }

  claim if succeeds { result.leaves_out_none_of(brackets) }
  claim if succeeds { result.excuses_as_written(brackets) }

  // Each bill comes from the road and its own brackets, and from nothing else.
  claim if succeeds {
    every bill in result.bills {
      own = brackets_called(bill.repair.name, brackets)
      bill_for(result.layout.road, own) succeeds and bill == bill_for(result.layout.road, own)
    }
  }

  var bills = List<Bill>(), total = Usd(0)
  groups = group_by_name(brackets)
  for at, group in groups {
    invariant total.units == groups[..at].sum(done => cents_written(done))
    invariant bills.size == at
    invariant every done, bill in bills {
      bill.repair.stretches == groups[done].map(bracket => bracket.stretch)
    }

    bill = bill_for(layout.road, group)
    total = total.checked_add(bill.repair.amount)
      else fail problem(group[0].at, "with this one, the bills are too large to add up")
    bills.push(bill)
  }

  Accounts { sketch, layout, bills, total }
}

// The two lists differ at most in the homes that are excused from bills other than `name`.
spec fn only_others_excuse_differently(name: Str, before: [Bracket], after: [Bracket]) -> Bool {
  after.size == before.size and every at, bracket in before {
    after[at] == Bracket { ..bracket, excused: after[at].excused }
      and (after[at] == bracket or unicode.name_key(bracket.name) != unicode.name_key(name))
  }
}

proof fn keeps_its_brackets(name: Str, before: [Bracket], after: [Bracket]) {
  require only_others_excuse_differently(name, before, after)
  claim brackets_called(name, after) == brackets_called(name, before)
  decreases before.size

  if before.size > 0 {
    keeps_its_brackets(name, before[..before.size - 1], after[..after.size - 1])
  }
}

// Whoever is excused from other bills, this one stays as it was, with everyone's share of it.
pub proof fn excusing_changes_no_other_bill(
  sketch: Sketch,
  layout: Layout,
  name: Str,
  before: [Bracket],
  after: [Bracket],
) {
  require only_others_excuse_differently(name, before, after)
  claim if charge(sketch, layout, before) succeeds and charge(sketch, layout, after) succeeds {
    every was in charge(sketch, layout, before).bills {
      every now in charge(sketch, layout, after).bills {
        if was.repair.name == name and now.repair.name == name { now == was }
      }
    }
  }

  keeps_its_brackets(name, before, after)
}

pub fn read_accounts(text: Str) -> Accounts {
  claim if succeeds {
    result.leaves_out_none_of(read_brackets(result.sketch, result.layout))
  }

  claim if succeeds {
    result.excuses_as_written(read_brackets(result.sketch, result.layout))
  }

  sketch = read_sketch(text)
  layout = trace_road(sketch)
  brackets = read_brackets(sketch, layout)
  accounts = charge(sketch, layout, brackets)

  // This comes last, so that a sketch with anything else wrong is refused for that.
  check_first_distances(accounts.sketch)
  accounts
}

// Divides a repair bill among the homes whose way out crosses the work.
import ./numbers { Usd }
import ./pieces { Stretch, cut, times_covered, total_length, unbroken_is_driven_whole }
import ./road { Point, Road, way_out_goes_on }
import ./shares { cents_in, share_equally }

// The stretches shouldn't overlap, or the road that they have in common would count twice.
// `excused` has the homes that are away, and so don't count as driving over the work.
pub data Repair { name: Text, amount: Usd, stretches: List<Stretch>, excused: List<Size> = [] }
  where amount >= 0 and stretches.size > 0

// `shares` has an entry for each of the road's homes, which is none if it doesn't use the piece.
pub data Piece { stretch: Stretch, cost: Usd, shares: List<Usd?> }

// `owed` has what each of the road's homes pays for the whole repair.
pub data Bill { repair: Repair, pieces: List<Piece>, owed: List<Usd> }

// Part of a repair that nobody can be asked to pay for.
pub data Unused { stretch: Stretch, reason: UnusedReason }

pub type UnusedReason = no_home_beyond | all_excused

pub fn Piece.user_count(self) -> Size { @shares.count(share => share is not none) }

pub fn Bill.is_shared_by(self, home: Size) -> Bool {
  @pieces.any(piece => piece.shares[home] is not none)
}

spec fn Piece.cents_owed_by(self, home: Int) -> Int {
  if @shares.get(home) is some(some(share)) { share.units } else { 0 }
}

spec fn uses_stretch(road: Road, home: Int, stretch: Stretch, excused: [Size]) -> Bool {
  0 <= home < road.homes.size
    and road.way_out_passes(road.homes[home].marker, stretch.toward)
    and not excused.has(home)
}

// The homes whose way out crosses the piece, and that aren't excused, pay for all of it. Nobody
// else pays.
spec fn Piece.is_paid_by_its_users(self, road: Road, excused: [Size]) -> Bool {
  @shares.size == road.homes.size
    and cents_in(@shares) == @cost.units
    and every home, share in @shares {
      (share is not none) == uses_stretch(road, home, @stretch, excused)
    }
}

// Only the excused go free on any of the piece, and nobody who shares it misses any of it.
spec fn Piece.is_shared_by_each_points_drivers(self, road: Road, excused: [Size]) -> Bool {
  every point: Point {
    every at, home in road.homes {
      if @stretch.covers(point, road) {
        (@shares.get(at) is some(some(_)))
          == (road.way_out_crosses(home.marker, point) and not excused.has(at))
      }
    }
  }
}

// The cost is less than a cent from `amount * length / whole_length`.
spec fn Piece.costs_by_length(self, repair: Repair) -> Bool {
  length = @stretch.to.units - @stretch.from.units
  whole_length = total_length(repair.stretches)
  (@cost.units - 1) * whole_length < repair.amount.units * length < (@cost.units + 1) * whole_length
}

spec fn Piece.is_shared_equally(self) -> Bool {
  every a in @shares {
    every b in @shares {
      if a is some(mine) and b is some(yours) { 0 <= mine.units <= yours.units + 1 }
    }
  }
}

spec fn Piece.ends_by_every_payers_driveway(self, road: Road) -> Bool {
  every at, home in road.homes {
    if @cents_owed_by(at) != 0 { @stretch.to <= road.distance(home.marker) }
  }
}

spec fn Repair.includes(self, part: Stretch, road: Road) -> Bool {
  part.is_on(road) and any whole in @stretches { part.is_part_of(whole, road) }
}

spec fn Piece.is_fair(self, repair: Repair, road: Road) -> Bool {
  repair.includes(@stretch, road)
    and @stretch.is_unbroken(road)
    and @costs_by_length(repair)
    and @is_paid_by_its_users(road, repair.excused)
    and @is_shared_by_each_points_drivers(road, repair.excused)
    and @is_shared_equally()
    and @ends_by_every_payers_driveway(road)
}

// The households' shares add up to the bill, to the cent.
spec fn Bill.adds_up(self, road: Road) -> Bool {
  @owed.size == road.homes.size and @owed.sum(it => it.units) == @repair.amount.units
}

// A household owes its shares of the pieces, and nothing more.
spec fn Bill.asks_only_for_shares(self) -> Bool {
  every home, total in @owed {
    total.units == @pieces.sum(piece => piece.cents_owed_by(home))
  }
}

spec fn Bill.asks_nothing_of_the_excused(self) -> Bool {
  every home, total in @owed {
    if @repair.excused.has(home) { total == 0 }
  }
}

// The pieces cover all of the work, and nothing else.
spec fn Bill.covers_the_work(self, road: Road) -> Bool {
  every point: Point {
    times_covered(@pieces.map(piece => piece.stretch), point, road)
      == times_covered(@repair.stretches, point, road)
  }
}

pub spec fn Bill.is_fair(self, road: Road) -> Bool {
  @adds_up(road)
    and @asks_only_for_shares()
    and @asks_nothing_of_the_excused()
    and @covers_the_work(road)
    and every piece in @pieces { piece.is_fair(@repair, road) }
}

pub spec fn Bill.charges_no_road_twice(self, road: Road) -> Bool {
  every point: Point {
    times_covered(@pieces.map(piece => piece.stretch), point, road) <= 1
  }
}

// Returns the pieces of a repair, from the entrance outward. The order settles which piece gets a
// leftover cent, so branches go by their homes. Their markers' numbers depend on the drawing.
fn cut_repair(road: Road, repair: Repair) -> List<Stretch> {
  require repair.stretches.all(stretch => stretch.is_on(road))
  claim result.size > 0
  claim every part in result { repair.includes(part, road) and part.is_unbroken(road) }
  claim total_length(result) == total_length(repair.stretches)
  claim every point: Point {
    times_covered(result, point, road) == times_covered(repair.stretches, point, road)
  }

  var parts = List<Stretch>()
  for stretch in repair.stretches { parts.append(cut(road, stretch)) }

  first_homes = road.first_homes()
  parts.sorted_by(part => (part.from, first_homes[part.toward], part.toward))
}

fn share_piece(
  road: Road,
  stretch: Stretch,
  cost: Usd,
  excused: [Size],
  edit odd_cents: [Int],
) -> Piece {
  require stretch.is_on(road) and cost >= 0 and odd_cents.size == road.homes.size
  claim succeeds == any home in 0..road.homes.size { uses_stretch(road, home, stretch, excused) }
  claim if succeeds { result.stretch == stretch and result.cost == cost }
  claim if succeeds {
    result.is_paid_by_its_users(road, excused) and result.is_shared_equally()
  }

  claim if succeeds { result.ends_by_every_payers_driveway(road) }
  claim if succeeds and stretch.is_unbroken(road) {
    result.is_shared_by_each_points_drivers(road, excused)
  }

  var is_user = road.homes_beyond(stretch.toward), reason = UnusedReason.no_home_beyond
  for at, away in excused {
    invariant every home, uses_piece in is_user {
      uses_piece == uses_stretch(road, home, stretch, excused[..at])
    }

    if is_user[away] { reason = :all_excused }
    is_user[away] = false
  }

  if not is_user.has(true) { fail Unused { stretch, reason } }
  prove every home in road.homes {
    if road.way_out_passes(home.marker, stretch.toward) { stretch.to <= road.distance(home.marker) }
  } by {
    if road.way_out_passes(home.marker, stretch.toward) {
      way_out_goes_on(road, home.marker, stretch.toward)
    }
  }

  prove every point: Point {
    every home in road.homes {
      if stretch.is_unbroken(road) and stretch.covers(point, road) {
        road.way_out_crosses(home.marker, point) == road.way_out_passes(home.marker, stretch.toward)
      }
    }
  } by {
    unbroken_is_driven_whole(road, stretch, home, point.marker)
  }

  Piece { stretch, cost, shares: share_equally(cost, is_user, edit odd_cents) }
}

fn add_shares(edit owed: [Usd], piece: Piece) {
  require owed.size == piece.shares.size
  claim owed.sum(it => it.units) == (old owed).sum(it => it.units) + cents_in(piece.shares)
  claim every home, total in owed {
    total.units == (old owed)[home].units + piece.cents_owed_by(home)
  }

  for home, share in piece.shares {
    if share is some(amount) { owed[home] += amount }
  }
}

pub fn divide(road: Road, repair: Repair) -> Bill {
  require repair.stretches.all(stretch => stretch.is_on(road))
  claim if succeeds { result.repair == repair and result.is_fair(road) }

  // A repair is only refused if no home uses some part of it.
  claim if fails Unused { stretch, .. } {
    repair.includes(stretch, road)
      and not any home in 0..road.homes.size { uses_stretch(road, home, stretch, repair.excused) }
  }

  stretches = cut_repair(road, repair)
  costs = repair.amount.split_by_weights(stretches.map(stretch => stretch.length().units))
    else panic("a repair has a piece, and a piece has a length")

  var pieces = List<Piece>()
  var owed = List.filled(road.homes.size, Usd(0)), odd_cents = List.filled(road.homes.size, 0)
  for at, stretch in stretches {
    invariant pieces.map(piece => piece.stretch) == stretches[..at]
    invariant owed.sum(it => it.units) == costs[..at].sum(it => it.units)

    piece = share_piece(road, stretch, costs[at], repair.excused, edit odd_cents)
    prove piece.costs_by_length(repair)
    add_shares(edit owed, piece)
    pieces.push(piece)
  }

  Bill { repair, pieces, owed }
}

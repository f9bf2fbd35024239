// Shares a cost equally among the homes that use a piece of road.
import ./numbers { Usd }

pub spec fn cents_in(shares: [Usd?]) -> Int { shares.sum(share => (share else 0).units) }

// Returns each home's share, or none for a home that isn't a user.
//
// `odd_cents` counts the leftover cents that each home has paid so far. The next ones go to the
// users that have paid the fewest, so that they don't pile up on one home over many pieces.
pub fn share_equally(cost: Usd, is_user: [Bool], edit odd_cents: [Int]) -> List<Usd?> {
  require cost >= 0 and is_user.has(true) and odd_cents.size == is_user.size
  claim result.size == is_user.size and cents_in(result) == cost.units
  claim every home, share in result { (share is not none) == is_user[home] }
  claim every share in result {
    if share is some(amount) {
      0 <= amount.units - cost.units / is_user.count(it => it) <= 1
    }
  }

  var shares = List<Usd?>(), users = List<Size>()
  user_count = is_user.count(it => it)
  even_share = Usd.units(cost.units / user_count)
  for home, uses_piece in is_user {
    invariant shares.size == home and users.size == is_user[..home].count(it => it)
    invariant cents_in(shares) == even_share.units * users.size
    invariant every done, share in shares {
      share == if is_user[done] { some(even_share) } else { none }
    }

    invariant every user in users { user < home and is_user[user] }
    invariant users.all_distinct(user => user)

    shares.push(if uses_piece { even_share } else { none })
    if uses_piece { users.push(home) }
  }

  turns = users.sorted_by(home => odd_cents[home])
  for turn in 0..cost.units % user_count {
    invariant cents_in(shares) == even_share.units * user_count + turn
    invariant every later in turn..turns.size { shares[turns[later]] == even_share }

    shares[turns[turn]] = even_share + 0.01
    odd_cents[turns[turn]] += 1
  }

  shares
}

// Helpers that the tests of several modules share.
import ./accounts { Accounts, read_accounts }
import ./sketch { Problem }

pub fn problem_text(problem: Problem) -> Text {
  if problem.at is some(at) { "{at.text()}: {problem.message}" } else { problem.message }
}

pub fn accounts_for(rows: [Str]) -> Accounts { read_accounts(rows.join("\n")) }

// Returns what each home owes in all, as in "Ames 5.00, Chen 0.00".
pub fn totals(accounts: Accounts) -> Text {
  homes = accounts.layout.road.homes
  List.filled_by(homes.size, at => "{homes[at].name} {accounts.owed_by(at)}").join(", ")
}

// Returns the text with `typed` put before each of its bytes in turn, and in place of each.
pub fn slips_in(text: Str, typed: Str) -> List<Text> {
  var slips = List<Text>()
  for at in 0..text.size {
    for removed in [0, 1] { slips.push(text[..at] + typed + text[at + removed..]) }
  }

  slips
}

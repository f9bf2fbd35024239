// Money and distances, as neighbors write them.
import ./mistakes { mistake }

pub type Usd = Decimal(2)

// A distance along the road, in whichever unit the sketch uses.
pub type Distance = Decimal(3)

fn is_digits(text: Str) -> Bool {
  not text.is_empty() and text.bytes.all(byte => byte.is_digit())
}

// Returns "1200.5" for "1,200.5". Commas have to separate thousands, so that a decimal comma, as in
// "1,5", is refused and not read as 15.
fn without_commas(text: Str) -> Text? {
  (whole, fraction) = text.cut('.')
  if fraction is some(digits) and not is_digits(digits) { return none }

  groups = whole.split(',').list()
  if not groups.all(group => is_digits(group)) { return none }
  if groups.size > 1 {
    if groups[0].size > 3 or groups[0].starts_with("0") { return none }
    if groups[1..].any(group => group.size != 3) { return none }
  }

  text.replace(",", "")
}

// Reads a distance such as "1,200" or "0.25".
pub fn read_distance(text: Str) -> Distance? { Distance.read(try without_commas(text)) }

fn read_money(text: Str) -> Usd? {
  number = try text.strip_prefix("$")
  if number.cut('.') is (_, some(cents)) and cents.size != 2 { return none }
  Usd.read(try without_commas(number))
}

pub fn read_amount(text: Str) -> Usd {
  read_money(text) else fail mistake("can't read {text} as an amount, such as $1,200 or $85.50")
}

pub fn distance_text(distance: Distance) -> Text {
  distance.text().without_trailing_zeros().with_commas()
}

pub fn span_text(from: Distance, to: Distance) -> Text {
  "{distance_text(from)}-{distance_text(to)}"
}

pub fn money_text(amount: Usd) -> Text {
  "{if amount < 0 { "-" } else { "" }}${amount.abs().text().with_commas()}"
}

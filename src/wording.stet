// Reads the words in a bracket, such as: Snow 0-500 $600 except (Ames)
import unicode
import ./mistakes { Mistake, mistake }
import ./names { cut_home_name }
import ./numbers { Distance, Usd, read_amount, read_distance }

pub data Wording {
  name: Text,
  from: Distance,
  to: Distance,
  amount: Usd?,
  excused: List<Text> = [],
  has_split_distance: Bool = false,
}

// Only the end of a bracket is charged, so a stretch or an amount in its name would be left out.
fn may_hide_stretch_or_amount(name: Str) -> Bool {
  for at, byte in name.bytes {
    is_between_digits = name.get(at - 1) is some('0'..='9') and name.get(at + 1) is some('0'..='9')
    if byte == '$' or (byte == '-' and is_between_digits) { return true }
  }

  false
}

// Whether a space seems to have left the start of the first distance in the name, as in
// "Culvert 1, 150" or "Culvert 1 050".
fn is_split_distance(name: Str, distance: Str) -> Bool {
  name.bytes is [.., '0'..='9', ','] or distance.bytes is ['0', '0'..='9', ..]
}

fn has_word_except(name: Str) -> Bool {
  unicode
    .split_where(name, char => not unicode.is_letter(char))
    .any(word => unicode.equals_no_case(word, "except"))
}

fn misplaced_except() -> Mistake {
  mistake(
    "except and its homes go right after the bill's amount, as in [Snow 0-500 $600 except (Ames)]; "
      + "a repair's name can't hold the word \"except\""
  )
}

fn skip_spaces(text: Str) -> Str { unicode.split_prefix_where(text, char => char.is_space()).1 }

fn cut_word(text: Str) -> (Str, Str) {
  unicode.split_prefix_where(skip_spaces(text), char => not char.is_space())
}

// Reads one or more homes, each with a space before it, and returns their names.
fn read_home_names(text: Str) -> List<Text>? {
  var names = List<Text>(), rest = text
  loop {
    home = skip_spaces(rest)
    if home.size == rest.size { return none }
    (name, after) = try cut_home_name(home)
    names.push(name)
    rest = after
    if rest.is_empty() { return names }
  }
}

// Returns a bracket's text without any `except` that follows its amount, and the homes that it
// names.
fn cut_excused(text: Str) -> (Str, List<Text>) {
  // A repair's name can't hold a $, but a home's can. So it's the first that starts the amount.
  amount_start = text.find('$') else return (text, [])
  (_, after_amount) = cut_word(text[amount_start..])
  ("except", homes) = cut_word(after_amount) else return (text, [])
  names = read_home_names(homes) else fail mistake(
    "write one or more homes after except, and nothing else: except (Ames) (Chen)"
  )
  (text[..text.size - after_amount.size], names)
}

pub fn read_wording(text: Str) -> Wording {
  (repair, excused) = cut_excused(text)
  var words = unicode.words(repair), amount: Usd? = none
  if words.join(" ").contains("except (") { fail misplaced_except() }

  if words.last() is some(last) and last.starts_with("$") {
    amount = read_amount(last)
    words.truncate(words.size - 1)
  }

  how_to_write = mistake("write a repair like this: [Gravel 100-450 $1,200.00]")
  (near, some(far)) = (words.pop() else "").cut('-') else fail how_to_write
  from = read_distance(near) else fail how_to_write
  to = read_distance(far) else fail how_to_write
  if words.is_empty() { fail how_to_write }

  name = words.join(" ")
  if may_hide_stretch_or_amount(name) {
    fail mistake(
      "a repair's name can't hold a $, or a digit, a hyphen and a digit in a row; "
        + "each stretch needs its own bracket with the same name, with the amount in just one"
    )
  }

  if from >= to {
    fail mistake("a repair runs from a smaller distance to a larger one")
  }

  if has_word_except(name) { fail misplaced_except() }
  Wording { name, from, to, amount, excused, has_split_distance: is_split_distance(name, near) }
}

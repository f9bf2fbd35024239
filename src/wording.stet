// Reads the words in a bracket, such as: Snow 0-500 $600 except (Ames)
import unicode
import ./mistakes { mistake }
import ./names { cut_home_name }
import ./numbers { Distance, Usd, read_amount, read_distance }

pub data Wording {
  name: Text,
  from: Distance,
  to: Distance,
  amount: Usd?,
  excused: List<Text> = [],
}

const how_to_write = "write a repair like this: [Gravel 100-450 $1,200.00]"
const how_to_excuse = "write one or more homes after except, and nothing else: except (Ames) (Chen)"
const backward_distances = "a repair runs from a smaller distance to a larger one"

const misplaced_except =
  "except and its homes go right after the bill's amount, as in [Snow 0-500 $600 except (Ames)]; "
    + "a repair's name can't hold the word \"except\""

const hidden_stretch_or_amount =
  "a repair's name can't hold a $, or a digit, a hyphen and a digit in a row; "
    + "each stretch needs its own bracket with the same name, with the amount in just one"

const split_distance =
  "look for a space in this bracket's first distance; a repair's name can't end in a digit and "
    + "a comma, and its first distance can't start with 0 and another digit"

// A bracket with several mistakes is refused for the first that's checked here.
pub fn read_wording(text: Str) -> Wording {
  (repair, after_except) = cut_at_except(text)
  excused = read_excused(after_except) else fail mistake(how_to_excuse)
  if has_misplaced_homes(repair) { fail mistake(misplaced_except) }

  Parts { name, distances, dollars } = parts_of(repair)
  amount = dollars.map(written => read_amount(written))
  (from, to) = read_distances(distances) else fail mistake(how_to_write)
  if name.is_empty() { fail mistake(how_to_write) }
  if may_hide_stretch_or_amount(name) { fail mistake(hidden_stretch_or_amount) }
  if from >= to { fail mistake(backward_distances) }
  if has_word_except(name) { fail mistake(misplaced_except) }
  Wording { name, from, to, amount, excused }
}

// This is apart from `read_wording`, since it waits until the rest of the sketch is accepted.
pub fn check_first_distance(text: Str) {
  parts = parts_of(cut_at_except(text).0)
  if is_split_distance(parts.name, parts.distances) { fail mistake(split_distance) }
}

// The next four functions are all of the limits on a name, in the order that they're checked.

// An "except (" that isn't right after the amount may be anywhere, and can push the amount or the
// distances out of their places. So it's looked for in all the words, before those are read.
fn has_misplaced_homes(repair: Str) -> Bool { unicode.words(repair).join(" ").contains("except (") }

// Only the end of a bracket is charged, so a stretch or an amount in its name would be left out.
fn may_hide_stretch_or_amount(name: Str) -> Bool {
  for at, byte in name.bytes {
    is_between_digits = name.get(at - 1) is some('0'..='9') and name.get(at + 1) is some('0'..='9')
    if byte == '$' or (byte == '-' and is_between_digits) { return true }
  }

  false
}

// This catches the spellings that `has_misplaced_homes` doesn't, such as "Snow Except Ames". They
// read as a name, and so would excuse nobody.
fn has_word_except(name: Str) -> Bool {
  unicode
    .split_where(name, char => not unicode.is_letter(char))
    .any(word => unicode.equals_no_case(word, "except"))
}

// Whether a space seems to have left the start of the first distance in the name, as in
// "Culvert 1, 150-200" or "Culvert 1 050-1,100".
fn is_split_distance(name: Str, distances: Str) -> Bool {
  name.bytes is [.., '0'..='9', ','] or distances.bytes is ['0', '0'..='9', ..]
}

// A repair's words, which haven't been read yet. A name or distances that are missing are empty.
data Parts { name: Text, distances: Str, dollars: Str? }

fn parts_of(repair: Str) -> Parts {
  var words = unicode.words(repair)
  dollars = if words.last() is some(last) and last.starts_with("$") { words.pop() } else { none }
  distances = words.pop() else ""
  Parts { name: words.join(" "), distances, dollars }
}

fn read_distances(text: Str) -> (Distance, Distance)? {
  (near, far) = text.cut('-')
  (try read_distance(near), try read_distance(try far))
}

// Cuts a bracket's text at the `except` that follows its amount, if it has one.
fn cut_at_except(text: Str) -> (Str, Str?) {
  // A repair's name can't hold a $, but a home's can. So it's the first that starts the amount.
  amount_start = text.find('$') else return (text, none)
  (_, after_amount) = cut_word(text[amount_start..])
  ("except", after_except) = cut_word(after_amount) else return (text, none)
  (text[..text.size - after_amount.size], after_except)
}

// An `except` has to be followed by one or more homes, each with a space before it.
fn read_excused(after_except: Str?) -> List<Text>? {
  var names = List<Text>()
  var rest = after_except else return names
  loop {
    home = skip_spaces(rest)
    if home.size == rest.size { return none }
    (name, after) = try cut_home_name(home)
    names.push(name)
    rest = after
    if rest.is_empty() { return names }
  }
}

fn skip_spaces(text: Str) -> Str { unicode.split_prefix_where(text, char => char.is_space()).1 }

fn cut_word(text: Str) -> (Str, Str) {
  unicode.split_prefix_where(skip_spaces(text), char => not char.is_space())
}

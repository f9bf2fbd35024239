// Reads the names of homes and of repairs, and looks them up.
import unicode
import ./mistakes { mistake }

// Finds a name's place in a list, whatever its case.
pub type NameIndex { places: Map<Text, Size> }

pub fn NameIndex.new(names: [Str]) -> NameIndex {
  var places = Map<Text, Size>()
  for at, name in names { places[unicode.name_key(name)] = at }
  NameIndex { places }
}

pub fn NameIndex.find(self, name: Str) -> Size? { @places.get(unicode.name_key(name)) }

// Returns the name in parentheses that `text` starts with, and what follows it.
pub fn cut_home_name(text: Str) -> (Str, Str)? {
  (name, after) = (try text.strip_prefix("(")).cut(')')
  (unicode.trim(name), try after)
}

pub fn home_called(name: Str, homes: NameIndex) -> Size {
  homes.find(name) else fail mistake("the sketch has no home called ({name})")
}

pub fn repair_called(name: Str, repairs: NameIndex) -> Size {
  repairs.find(name) else fail mistake("the sketch has no repair called [{name}]")
}

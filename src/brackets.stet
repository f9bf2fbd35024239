// Reads each bracket in a sketch, such as [Gravel 100-450 $1,200.00], and puts it on the road.
import ./beside { Beside, Features }
import ./locating { locate }
import ./mistakes { Mistake }
import ./names { NameIndex, home_called }
import ./numbers { Usd }
import ./pieces { Stretch }
import ./road { Road }
import ./sketch { Position, Sketch, problem }
import ./trace { Layout }
import ./wording { check_first_distance, read_wording }

// `excused` has the homes that follow `except`, by their places in the order of the homes.
pub data Bracket { at: Position, name: Text, amount: Usd?, stretch: Stretch, excused: List<Size> }

// A bracket is refused for its words first, then for the homes that it excuses, and then for where
// it's drawn.
fn read_bracket(text: Str, at: Position, beside: Beside, road: Road, homes: NameIndex) -> Bracket {
  claim if succeeds { result.stretch.is_on(road) }

  wording = read_wording(text)
  excused = wording.excused.map(name => home_called(name, homes))
  stretch = locate(road, beside, wording)
  Bracket { at, name: wording.name, amount: wording.amount, stretch, excused }
}

// Returns the sketch's brackets in reading order.
pub fn read_brackets(sketch: Sketch, layout: Layout) -> List<Bracket> {
  claim if succeeds {
    every bracket in result { bracket.stretch.is_on(layout.road) }
  }

  claim if succeeds {
    result.size == sketch.labels.count(label => label.meaning is :bracket(_))
  }

  features = Features(layout)
  homes = layout.road.homes_by_name()
  var brackets = List<Bracket>()
  for label in sketch.labels {
    :bracket(text) = label.meaning else continue
    beside = features.beside(sketch, label)
    bracket = read_bracket(text, label.at, beside, layout.road, homes) catch Mistake { message } {
      fail problem(label.at, message)
    }

    brackets.push(bracket)
  }

  brackets
}

pub fn check_first_distances(sketch: Sketch) {
  for label in sketch.labels {
    :bracket(text) = label.meaning else continue
    check_first_distance(text) catch Mistake { message } { fail problem(label.at, message) }
  }
}

// Generates roads and repairs, and draws them. It uses none of the program's code.

pub type Pick = Int where 0 <= it <= 20
pub type Gap = Int where 0 <= it <= 3
pub data Growth { from: Pick, gap: Gap, has_home: Bool }
pub type Growths = List<Growth> where 1 <= it.size <= 9
pub data Choice { beside: Pick, from: Pick, to: Pick }
pub type Choices = List<Choice> where 1 <= it.size <= 3
pub type Picks = List<Pick> where it.size <= 3
pub data Order { choices: Choices, is_whole_road: Bool, amount: u16, excused: Picks }
pub type Orders = List<Order> where it.size <= 3

// Spot 0 is the entrance. Spot n's home, if it has one, is called Hn.
pub data Spot { parent: Int, feet: Int, has_home: Bool }
pub data Work { beside: Int, from: Int, to: Int }
pub data Job { name: Text, cents: Int, works: List<Work>, excused: List<Int> }

pub fn children(spots: [Spot], parent: Int) -> List<Int> {
  List.filled_by(spots.size, at => at).filter(at => at > 0 and spots[at].parent == parent)
}

pub fn way_out(spots: [Spot], start: Int) -> List<Int> {
  if start == 0 { [] } else { way_out(spots, spots[start].parent) + [start] }
}

pub fn homes(spots: [Spot]) -> List<Int> {
  List.filled_by(spots.size, at => at).filter(at => spots[at].has_home)
}

// A spot has room in the drawing for two branches. The last spot always has a home.
pub fn grow(growths: [Growth]) -> List<Spot> {
  var spots: List<Spot> = [Spot { parent: 0, feet: 0, has_home: growths[0].has_home }]
  for at, growth in growths {
    var parent = at - growth.from % spots.size
    if children(spots, parent).size == 2 { parent = at }
    has_home = growth.has_home or at == growths.size - 1
    spots.push(Spot { parent, feet: spots[parent].feet + growth.gap, has_home })
  }

  spots
}

// Each work ends on the line that it's beside, and may start anywhere before that.
fn chosen_works(spots: [Spot], choices: [Choice]) -> List<Work> {
  var works = List<Work>()
  for choice in choices {
    beside = spots.size - 1 - choice.beside % (spots.size - 1)
    start = spots[spots[beside].parent].feet
    if start == spots[beside].feet or works.any(work => work.beside == beside) { continue }
    to = start + 1 + choice.to % (spots[beside].feet - start)
    works.push(Work { beside, from: choice.from % to, to })
  }

  works
}

// Has a work for each line that some home uses, so that pieces often tie for a cent.
fn whole_road(spots: [Spot]) -> List<Work> {
  List
    .filled_by(spots.size, at => Work {
      beside: at,
      from: spots[spots[at].parent].feet,
      to: spots[at].feet,
    })
    .filter(
      work => work.from < work.to
        and homes(spots).any(home => way_out(spots, home).has(work.beside))
    )
}

pub fn plan(spots: [Spot], orders: [Order]) -> List<Job> {
  var jobs = List<Job>()
  for at, order in orders {
    works = if order.is_whole_road { whole_road(spots) } else { chosen_works(spots, order.choices) }
    if works.is_empty() { continue }
    excused = order.excused.map(pick => homes(spots)[pick % homes(spots).size])
    jobs.push(Job { name: ["R", "Q", "S"][at], cents: order.amount, works, excused })
  }

  jobs
}

// Returns each foot of road on the way out, as the spot that it leads to and its distance.
fn feet_driven(spots: [Spot], start: Int) -> List<(Int, Int)> {
  var feet = List<(Int, Int)>()
  for at in way_out(spots, start) {
    for foot in spots[spots[at].parent].feet..spots[at].feet { feet.push((at, foot)) }
  }

  feet
}

pub fn feet_repaired(spots: [Spot], works: [Work]) -> List<(Int, Int)> {
  works.flat_map(work => feet_driven(spots, work.beside).filter(it => work.from <= it.1 < work.to))
}

pub fn drivers(spots: [Spot], foot: (Int, Int)) -> List<Int> {
  homes(spots).filter(home => feet_driven(spots, home).has(foot))
}

pub fn payers(spots: [Spot], job: Job, foot: (Int, Int)) -> List<Int> {
  drivers(spots, foot).filter(home => not job.excused.has(home))
}

// Whether a job counts no foot twice, and has someone to pay for each.
pub fn is_sound(spots: [Spot], job: Job) -> Bool {
  feet = feet_repaired(spots, job.works)
  Set.of(feet).size == feet.size and feet.all(foot => not payers(spots, job, foot).is_empty())
}

// Plans the jobs that can be charged, and excuses as many of their homes as can be spared.
pub fn sound_plan(spots: [Spot], orders: [Order]) -> List<Job> {
  var jobs = plan(spots, orders)
  for edit job in jobs {
    for home in replace(edit job.excused, []) {
      if is_sound(spots, Job { ..job, excused: job.excused + [home] }) { job.excused.push(home) }
    }
  }

  jobs.filter(job => is_sound(spots, job))
}

pub table Slope | rows: Int | columns: Int | symbol: u8 {
  south         | 1         | 0            | '|'
  southeast     | 1         | 1            | '\\'
  southwest     | 1         | -1           | '/'
  north         | -1        | 0            | '|'
  northeast     | -1        | 1            | '/'
  northwest     | -1        | -1           | '\\'
}

// A way to draw a road. Each line is either level or on the slope. The road runs on in one of those
// directions, and its side branches and driveways leave it in the other.
pub data Style {
  slope: Slope,
  goes_west: Bool,
  runs_on_slope: Bool,
  swaps_branches: Bool,
  swaps_bracket_side: Bool,
}

type Place = (Int, Int)  // A row and a column.
type Canvas = Map<Place, u8>

// `span` is the number of steps between neighboring spots, and `drive` from a spot to its home.
data Direction { rows: Int, columns: Int, symbol: u8, span: Int, drive: Int }

fn Direction.moved(self, from: Place, steps: Int) -> Place {
  (from.0 + steps * @rows, from.1 + steps * @columns)
}

// Returns the direction that the road runs on in, and the one that its side branches leave in.
fn Style.directions(self) -> (Direction, Direction) {
  east = if @goes_west { -1 } else { 1 }
  level = Direction { rows: 0, columns: east, symbol: '-', span: 80, drive: 9 }
  sloped = Direction {
    rows: @slope.rows,
    columns: @slope.columns,
    symbol: @slope.symbol,
    span: 6,
    drive: 2,
  }

  if @runs_on_slope { (sloped, level) } else { (level, sloped) }
}

// Gives each side branch a lane of its own, so that no lines cross.
fn lanes(spots: [Spot], style: Style) -> List<Int> {
  var lane_of = List.filled(spots.size, 0), lane = 0, waiting: List<Int> = [0]
  while waiting.pop() is some(at) {
    lane_of[at] = lane
    onward = children(spots, at)
    waiting.append(if style.swaps_branches { onward } else { onward.reversed() })
    if onward.is_empty() { lane += 1 }
  }

  lane_of
}

fn write(edit canvas: Canvas, start: Place, text: Str) {
  for at, byte in text.bytes { canvas[(start.0, start.1 + at)] = byte }
}

fn write_centered(edit canvas: Canvas, center: Place, text: Str) {
  write(edit canvas, (center.0, center.1 - text.size / 2), text)
}

// Returns where the bracket that's `rank` from the first goes, beside the line that ends at `end`.
fn bracket_start(style: Style, end: Place, rank: Int, width: Int) -> Place {
  (along, _) = style.directions()
  if not style.runs_on_slope {
    (row, column) = along.moved(end, -along.span / 2)
    return (row + (rank + 1) * if style.swaps_bracket_side { -1 } else { 1 }, column - width / 2)
  }

  (row, column) = along.moved(end, -2 - rank)
  gap = width % 2
  (row, if style.swaps_bracket_side { column - gap - width } else { column + gap + 1 })
}

fn canvas_text(canvas: Canvas) -> Text {
  top = canvas.keys().map(place => place.0).min() else 0
  left = canvas.keys().map(place => place.1).min() else 0
  var lines = List<List<u8>>()
  for (row, column), byte in canvas {
    lines.grow_to(max(lines.size, row - top + 1), [])
    edit line = lines[row - top]
    line.grow_to(max(line.size, column - left + 1), ' ')
    line[column - left] = byte
  }

  lines.map(line => "{line.utf8_lossy()}\n").join("")
}

fn bracket_ending(job: Job) -> Text {
  amount = " ${job.cents / 100}.{(job.cents % 100).zero_pad(2)}"
  if job.excused.is_empty() { return amount }
  "{amount} except {job.excused.map(home => "(H{home})").join(" ")}"
}

// With `starred`, draws the sketch as that home's statement should.
pub fn draw(spots: [Spot], jobs: [Job], style: Style, starred: Int? = none) -> Text {
  route = if starred is some(home) { way_out(spots, home) } else { [] }
  (along, across) = style.directions()
  lane_of = lanes(spots, style)
  places = List.filled_by(spots.size, at => {
    along.moved(
      across.moved((0, 0), across.span * lane_of[at]),
      along.span * way_out(spots, at).size,
    )
  })

  var canvas = Canvas()
  for at in 1..spots.size {
    parent = spots[at].parent
    bend = along.moved(places[at], -along.span)
    is_lit = route.has(at)
    for step in 1..across.span * (lane_of[at] - lane_of[parent]) {
      canvas[across.moved(places[parent], step)] = if is_lit { '#' } else { across.symbol }
    }

    canvas[bend] = if is_lit { '#' } else { '+' }
    for step in 1..along.span {
      canvas[along.moved(bend, step)] = if is_lit { '#' } else { along.symbol }
    }
  }

  // Labels go on last, over the ends of their lines.
  dotted = match across.symbol {
    '-' => u8('.')
    '|' => u8(':')
    else => across.symbol
  }

  for at, spot in spots {
    if spot.has_home {
      for step in 1..across.drive {
        canvas[across.moved(places[at], -step)] = if starred == at { '#' } else { dotted }
      }

      name = if starred == at { "*H{at}*" } else { "(H{at})" }
      write_centered(edit canvas, across.moved(places[at], -across.drive), name)
    }

    write_centered(edit canvas, places[at], if at == 0 { "ENTRANCE" } else { "{spot.feet}" })
  }

  // A job's amount goes in its first work's bracket, which may be anywhere in reading order.
  var stacked = List.filled(spots.size, 0)
  for job in jobs {
    for index, work in job.works {
      ending = if index == 0 { bracket_ending(job) } else { "" }
      bracket = "[{job.name} {work.from}-{work.to}{ending}]"
      start = bracket_start(style, places[work.beside], stacked[work.beside], bracket.size)
      write(edit canvas, start, bracket)
      stacked[work.beside] += 1
    }
  }

  canvas_text(canvas)
}

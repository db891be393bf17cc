// Reads the routes that a teacher has typed in for a class.
import unicode
import ./editions { Edition }
import ./levels { Level }
import ./marking { Column }
import ./puzzles { Puzzle }
import ./ships { Call }

const max_typed_day = 999

// Some editors begin a file with this, so files that were joined may have it anywhere.
const byte_order_mark = "\u{feff}"

// A heading that was taken for a name would have the pupils under it marked on the wrong puzzle.
pub type Name = Text where not is_blank(it) and not begins_like_heading(it)

// `Str.is_blank` knows only ASCII's spaces.
fn is_blank(text: Str) -> Bool { unicode.trim(text).is_empty() }

fn begins_like_heading(text: Str) -> Bool {
  (first_word, _) = unicode.split_prefix_where(text, c => unicode.is_letter(c))
  first_word.equals_no_case_ascii("Puzzle")
}

pub data Pupil { name: Name, columns: List<Column> }

// A heading, and the lines under it.
pub data Section { edition: Edition, puzzle: Puzzle, pupils: List<Pupil> }

// The kinds of line. A route stays as text, since only its section knows the ships and islands.
type Line = blank | heading(Edition) | pupil(name: Name, route: Str)

pub type Problem =
  | neither_form
  | no_heading
  | no_name
  | heading_as_name
  | bad_leg(leg_number: Int)
  | bad_day(Text)
  | unknown_ship(Edition, Text)
  | unknown_island(Edition, Text)

pub data BadLine { number: Int, problem: Problem }
pub data BadLines { lines: List<BadLine> }

pub fn BadLine.describe(self) -> Text {
  "line {@number}: " + match @problem {
    :neither_form => `expected a heading like "Puzzle 25, easy" or a route like "Ana: T 4 F 5"`
    :no_heading => `a route needs a heading like "Puzzle 25, easy" above it`
    :no_name => "there's no name before the colon"
    :heading_as_name => `expected a heading like "Puzzle 25, easy" on its own line,`
      + ` since a name can't begin with the word "Puzzle"`
    :bad_leg(number) => "leg {number} should be a ship, a day, an island and a day"
    :bad_day(typed) => "\"{typed}\" isn't a day from 0 to {max_typed_day}"
    :unknown_ship(edition, typed) => "there's no ship \"{typed}\" in {edition.foot()}"
    :unknown_island(edition, typed) => "there's no island \"{typed}\" in {edition.foot()}"
  }
}

// Fails with all the bad lines, if there are any. `make` returns the puzzle for a heading.
pub fn read(text: Str, make: fn(Edition) -> Puzzle) -> List<Section> {
  // A puzzle is slow to make, and its heading may be copied from every pupil's sheet.
  var made = Map<Edition, Puzzle>()
  var sections = List<Section>(), bad_lines = List<BadLine>()
  for index, line in text.replace(byte_order_mark, "").lines() {
    {
      match read_line(line) {
        :blank => {}
        :heading(edition) => {
          puzzle = made.get_or_insert_by(edition, () => make(edition))
          sections.push(Section { edition, puzzle, pupils: [] })
        }
        :pupil(name, route) => {
          edit section = sections.last() else fail Problem.no_heading
          section.pupils.push(Pupil { name, columns: section.read_route(route) })
        }
      }
    } catch problem {
      bad_lines.push(BadLine { number: index + 1, problem })
    }
  }

  if not bad_lines.is_empty() { fail BadLines { lines: bad_lines } }
  sections
}

// Fails if the line is of no kind. That goes for a mistyped heading that still begins with the word
// "Puzzle", which is refused as a name if it has a colon.
fn read_line(line: Str) -> Line {
  if is_blank(line) { return :blank }
  if read_heading(line) is some(edition) { return :heading(edition) }
  (before, some(route)) = line.cut(':') else fail Problem.neither_form
  name = unicode.words(before).join(" ")
  if is_blank(name) { fail Problem.no_name }
  if begins_like_heading(name) { fail Problem.heading_as_name }
  :pupil(name, route)
}

fn read_heading(line: Str) -> Edition? {
  (before, after) = unicode.trim(line).trim_suffix(":").cut(',')
  [word, number] = unicode.words(before) else return none
  if not word.equals_no_case_ascii("Puzzle") { return none }
  level = try Level.from_name(unicode.trim(try after).lower_ascii())
  Edition { level, seed: try number.parse_digits(10) }
}

fn Section.read_route(self, route: Str) -> List<Column> {
  if is_blank(route) { return [] }
  var columns = List<Column>()
  for leg in route.split(',') { columns.push(@read_leg(leg, columns.size + 1)) }
  columns
}

fn Section.read_leg(self, leg: Str, number: Int) -> Column {
  // An island's name may take two words.
  words = unicode.words(leg)
  if words.size is not 4 | 5 { fail Problem.bad_leg(number) }
  ship = @puzzle.fleet.find_where(each => stands_for(words[0], each.name))
    else fail Problem.unknown_ship(@edition, words[0])
  first_day = read_day(words[1])
  place = words[2..words.size - 1].join(" ")
  island = @puzzle.chart.islands.find_where(each => stands_for(place, each.name))
    else fail Problem.unknown_island(@edition, place)
  Column { ship, first_day, end: Call { day: read_day(words[words.size - 1]), island } }
}

fn read_day(typed: Str) -> Int {
  typed.parse_digits_max(10, max_typed_day) else fail Problem.bad_day(typed)
}

// No two names in a puzzle have the same initial, so this is true of one at most.
fn stands_for(typed: Str, name: Str) -> Bool {
  [name, name.cut(' ').0, name.first_bytes(1)].any(form => form.equals_no_case_ascii(typed))
}

import ./class_fixtures { expect_report, printed_puzzle }
import ./fixtures { two_ships }

// Its ships are Petrel and Wren, and its islands Auk Rock, Beacon Cay, Coral Isle and Dune Head.
fn any_puzzle(_edition: Edition) -> Puzzle { two_ships() }

fn pupils_in(lines: Str) -> List<Pupil> { read("Puzzle 1, easy\n{lines}", any_puzzle)[0].pupils }

fn complaints(text: Str, make: fn(Edition) -> Puzzle = any_puzzle) -> List<Text> {
  _ = read(text, make) catch e { return e.lines.map(line => line.describe()) }
  []
}

test "a page's foot is read back as a heading" (edition: Edition) {
  expect read_heading(edition.foot()) == edition
}

test "each heading has the lines under it, even if it's repeated or has none" {
  sections = read("Puzzle 1, easy\nA:\nB:\nPuzzle 2, hard\nPuzzle 1, easy\nA:", any_puzzle)
  expect sections.map(section => section.edition.foot())
    == ["Puzzle 1, easy", "Puzzle 2, hard", "Puzzle 1, easy"]
  expect sections.map(section => section.pupils.map(pupil => pupil.name).join(" "))
    == ["A B", "", "A"]
}

test "a puzzle is made once, however often its heading comes" {
  var made = List<Text>()
  _ = read("Puzzle 1, easy\nPuzzle 1, hard\nPuzzle 2, easy\npuzzle 01,EASY", edition => {
    made.push(edition.foot())
    any_puzzle(edition)
  })

  expect made == ["Puzzle 1, easy", "Puzzle 1, hard", "Puzzle 2, easy"]
}

test "a ship or an island is given by its name, first word or initial" {
  leg = "{each("Wren", "wREN", "w")} 0 {each("Coral Isle", "coral  ISLE", "Coral", "c")} 999"
  column = Column { ship: 1, first_day: 0, end: Call { day: 999, island: 2 } }
  expect pupils_in("Ana: {leg},{leg}") == [Pupil { name: "Ana", columns: [column, column] }]
}

test "spaces, blank lines, a byte-order mark and Windows line endings make no difference" {
  text = "\u{feff} PUZZLE\u{a0} 1 ,Easy \r\n\r\n \t\r\n  Zoë  de la Cruz :W\t3  C 5 \r\nEli: \r\n"
  expect read(text, any_puzzle)[0].pupils == pupils_in("Zoë de la Cruz: W 3 C 5\nEli:")
}

// Returns the sections that are read, or else what's said about the bad lines.
fn outcome(text: Str) -> (List<(Edition, List<Pupil>)>, List<Text>) {
  sections = read(text, any_puzzle) catch _ { return ([], complaints(text)) }
  (sections.map(section => (section.edition, section.pupils)), [])
}

const good_file = "Puzzle 12, easy\r\n\r\nZoë Cruz: Wren 3 Coral Isle 15, P 16 A 20\r\n"
  + "Puzzle 2, hard:\nPuzzler:\n"

const bad_file = "Ana:\nPuzzle 1, easy\n\nPuzzle 2:\n: W 3 C 5\nBo W 3\nCy: W 3 C\n"
  + "Dee: W 3 C 1000\nEli: Wr 3 C 5\nFay: W 3 Coral Cay 5"

// Returns the text with a byte-order mark at each of these places, which count its characters.
fn with_byte_order_marks(text: Str, places: [Int]) -> Text {
  var sprinkled = ""
  for at, c in text.char_list() {
    sprinkled.add("\u{feff}".repeat(places.count(place => place == at)))
    sprinkled.push_char(c)
  }

  sprinkled + "\u{feff}".repeat(places.count(place => place >= text.char_count()))
}

test "byte-order marks change nothing that's read or refused, wherever they are" (places: [u8]) {
  expect outcome(good_file).0.size == 2 and outcome(bad_file).1.size == 8

  text = each(good_file, bad_file)
  everywhere = List.filled_by(text.char_count() + 1, at => at)
  chosen = each(places.map(place => Int(place)), everywhere, everywhere + everywhere)
  expect outcome(with_byte_order_marks(text, chosen)) == outcome(text)
}

test "a name can't be blank, or begin with the word Puzzle" {
  expect Name.of(each("", " ", "\u{a0}", "Puzzle", "puzzle 1")) is none
}

test "a name may have a comma, or look like a misspelt heading" {
  name = each("Cruz, Zoë", "Puzle 1, easy")
  expect pupils_in("{name}:") == [Pupil { name, columns: [] }]
}

test "a heading may end in a colon" {
  expect_report(
    "Puzzle 25, easy\nAna: T 4 F 5, K 6 C 8\nPuzzle 56, easy:\nBo: L 4 I 7, T 12 G 15\n",
    """
      Puzzle 25, easy: home on day 8.
      Ana: right.
      Puzzle 56, easy: home on day 15.
      Bo: right.
      2 marked: 2 right, 0 late, 0 unfinished, 0 broken.
      """,
  )
}

test "a loosely typed heading with a colon is told from a pupil with no legs" {
  expect_report(
    "  puzzle 25 , EASY : \r\nAna: T 4 F 5, K 6 C 8\r\nEli:\r\n"
      + "Puzzle 1290, hard:\r\nBen: N 1 D 4, T 13 B 20, K 21 G 23, W 30 C 34\r\nEli:\r\n",
    """
      Puzzle 25, easy: home on day 8.
      Ana: right.
      Eli: unfinished at Dolphin Rock.
      Puzzle 1290, hard: home on day 24.
      Ben: late by 10 days.
        Taking Nightjar on day 1 loses 10 days.
      Eli: unfinished at Eider Reef.
      4 marked: 1 right, 1 late, 2 unfinished, 0 broken.
      """,
  )
}

test "any other line that begins with the word Puzzle stops the marking" {
  (lines, number) = each(
    ("Puzzle 56, easy Bo: L 4 I 7, T 12 G 15\n", 3),
    ("Puzzle 56 easy:\nBo: L 4 I 7, T 12 G 15\n", 3),
    ("Puzzle 56:\nBo: L 4 I 7, T 12 G 15\n", 3),
    ("\n  PUZZLE56:\nBo: L 4 I 7, T 12 G 15\n", 4),
  )
  expect complaints("Puzzle 25, easy\nAna: T 4 F 5, K 6 C 8\n{lines}", printed_puzzle) == [
    "line {number}: expected a heading like \"Puzzle 25, easy\" on its own line,"
      + " since a name can't begin with the word \"Puzzle\"",
  ]
}

test "a line that's nearly a heading fits neither form" {
  line = each(
    "Puzzle 1",
    "Puzzle 1 easy",
    "Puzzle 1, tricky",
    "Puzzle -1, easy",
    "Puzzle, easy",
    "Puzzle 1, easy, hard",
    "Puzzle 9223372036854775808, easy",
    "Riddle 1, easy",
    "Ana W 3 C 5",
  )
  expect complaints(line)
    == [`line 1: expected a heading like "Puzzle 25, easy" or a route like "Ana: T 4 F 5"`]
}

test "however a heading is typed, the pupil under it gets that puzzle or nobody is marked" {
  word = each("Puzzle", "\u{a0}\tpUZZLE")
  gap = each(" ", "", "\u{a0} ")
  seed = each("56", "-56")
  comma = each(",", " , ", " ", ":")
  level = each("Hard", "", "hrad")
  end = each("", ":", " :\u{a0}", "::", ": :", ":.", " Cy:", " Cy: W 3 C 5", ": W 3 C 5")
  text = "Puzzle 1, easy\nAna:\n{word}{gap}{seed}{comma}{level}{end}\nBo: W 3 C 5"

  if gap != ""
      and seed == "56"
      and comma.has(',')
      and level == "Hard"
      and end is "" | ":" | " :\u{a0}" {
    sections = read(text, any_puzzle)
    expect sections.map(section => section.edition.foot()) == ["Puzzle 1, easy", "Puzzle 56, hard"]
    expect sections.map(section => section.pupils.map(pupil => pupil.name).join(" "))
      == ["Ana", "Bo"]
  } else {
    expect complaints(text) is [only]
      and only.starts_with(`line 3: expected a heading like "Puzzle 25, easy"`)
  }
}

test "a name that doesn't begin with the word Puzzle is a pupil's" {
  expect_report(
    """
      Puzzle 25, easy
      Puzzler: T 4 F 5, K 6 C 8
      Smith, Ana: T 4 F 5
      12:
      Ana Puzzle 2: T 4 F 5, K 6 C 13
      """,
    """
      Puzzle 25, easy: home on day 8.
      Puzzler: right.
      Smith, Ana: unfinished at Fern Cay.
      12: unfinished at Dolphin Rock.
      Ana Puzzle 2: late by 5 days.
        Getting off at Cockle Sands on day 13 loses 5 days.
      4 marked: 1 right, 1 late, 2 unfinished, 0 broken.
      """,
  )
}

test "a misspelt heading with a colon is marked as a pupil" {
  expect_report(
    "Puzzle 2687, easy\nAna: P 3 F 5, S 6 H 8, T 9 A 13\nBo: K 2 E 5\nPuzle 56, easy:\n",
    """
      Puzzle 2687, easy: home on day 13.
      Ana: right.
      Bo: unfinished at Eel Holm.
        Taking Kingfisher on day 2 loses 24 days.
      Puzle 56, easy: unfinished at Ink Head.
      3 marked: 1 right, 0 late, 2 unfinished, 0 broken.
      """,
  )
}

test "a name can begin with Puzzle only if a letter comes next" (drawn: Char) {
  next = each(drawn, 'r', 'é', '李', '_', '’')
  expect complaints("Puzzle 1, easy\nPuzzle{next}: W 3 C 5").is_empty() == unicode.is_letter(next)
}

test "every bad line is reported by its number, with what's wrong" {
  text = """
    Ana: W 3 C 5
    Puzzle 1, easy

    Ben: W 3 C 5
    : W 3 C 5
    Cy: W 3 C
    Dee: W 3 C 5,
    Eli: W 3 D 4 W 4 C 5
    Fay: W 3 C 1000
    Gus: W -3 C 5
    Hal: Wr 3 C 5
    Ida: C 3 W 5
    Jo: W 3 Coral Cay 5
    Kit: W 3 Isle 5
    """
  expect complaints(text) == [
    `line 1: a route needs a heading like "Puzzle 25, easy" above it`,
    "line 5: there's no name before the colon",
    "line 6: leg 1 should be a ship, a day, an island and a day",
    "line 7: leg 2 should be a ship, a day, an island and a day",
    "line 8: leg 1 should be a ship, a day, an island and a day",
    `line 9: "1000" isn't a day from 0 to 999`,
    `line 10: "-3" isn't a day from 0 to 999`,
    `line 11: there's no ship "Wr" in Puzzle 1, easy`,
    `line 12: there's no ship "C" in Puzzle 1, easy`,
    `line 13: there's no island "Coral Cay" in Puzzle 1, easy`,
    `line 14: there's no island "Isle" in Puzzle 1, easy`,
  ]
}

test "any text at all is read or refused without a panic" (text: Text) {
  expect complaints("Puzzle 1, easy\n{each("", "Ana: ", "Ana: W 3 ")}{text}").size
    <= text.count("\n") + 1
}

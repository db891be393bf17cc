// These tests run the real main on a simulated machine.
import server/scenarios {
  CommandResult, check_concurrent, main_host, read_file, run_command, write_file,
}
import ./key
import ./sheet

fn with_tool(scene: fn()) { scenarios.run(main, autostart: false, scene) }

// The command line

test "a wrong command line is refused" with scenarios {
  with_tool(() => {
    result = run_command(each("", "out --seed -1", "out --seed x", "out --level fiendish"))
    expect result.exit_code == 2 and result.stdout == "" and result.stderr != ""
  })
}

test "a missing folder is asked for by name" with scenarios {
  with_tool(() => {
    result = run_command("--level easy")
    expect result.exit_code == 2 and result.stdout == "" and result.stderr.contains("FOLDER")
  })
}

test "any other paper is refused by name, and nothing is saved" with scenarios {
  with_tool(() => {
    result = run_command("--seed 7 {each("--paper legal out", "out --paper a3", "out --paper")}")
    expect result.exit_code == 2 and result.stdout == "" and result.stderr.contains("--paper")
    expect read_file("out/medium-7-sheet.svg") is none and read_file("out/medium-7-key.svg") is none
  })
}

test "any other hint is refused by name, and nothing is saved" with scenarios {
  with_tool(() => {
    hint = each("3", "0", "-1", "1.5", "one", "")
    result = run_command("--level hard --seed 77 out --hint {hint}")
    expect result.exit_code == 2 and result.stdout == "" and result.stderr.contains("--hint")
    expect read_file("out/hard-77-hint{hint}-sheet.svg") is none
    expect read_file("out/hard-77-sheet.svg") is none and read_file("out/hard-77-key.svg") is none
  })
}

test "--mark is refused with a folder, level, seed, paper or hint, even the default"
    with scenarios {
  with_tool(() => {
    extra = each("out", "--level medium", "--seed 25", "--paper a4", "--hint 1", "--hint 2")
    result = run_marking("Puzzle 25, easy\nAna: T 4 F 5, K 6 C 8\n", extra)
    expect result.exit_code == 2 and result.stdout == "" and result.stderr.contains("--mark")
  })
}

// Saving a puzzle

test "it saves the puzzle in a new folder, and prints what it saved" with scenarios {
  with_tool(() => {
    expect run_command("--level easy --seed 7 class/monday")
      == CommandResult { stdout: "easy-7-sheet.svg\neasy-7-key.svg\n" }
    puzzle = maker.make(:easy, 7)
    edition = Edition { level: :easy, seed: 7 }
    expect read_file("class/monday/easy-7-sheet.svg")
      == sheet.draw(puzzle.chart, puzzle.fleet, [], edition, :a4)
    expect read_file("class/monday/easy-7-key.svg") == key.draw(puzzle, edition, :a4)
  })
}

test "Letter pages are Letter's size, and A4 pages replace them" with scenarios {
  with_tool(() => {
    for (option, size) in [
      ("--paper letter", `width="215.9mm" height="279.4mm"`),
      ("--paper a4", `width="210mm" height="297mm"`),
    ] {
      expect run_command("--level medium --seed 599 {option} out")
        == CommandResult { stdout: "medium-599-sheet.svg\nmedium-599-key.svg\n" }
      for page in ["sheet", "key"] {
        expect read_file("out/medium-599-{page}.svg") is some(picture) and picture.contains(size)
      }
    }
  })
}

test "files of the same name are replaced, and others are left alone" with scenarios {
  with_tool(() => {
    expect run_command("--level easy --seed 7 fresh").exit_code == 0
    for name in ["easy-7-sheet.svg", "easy-7-key.svg", "easy-8-key.svg"] {
      write_file("used/{name}", "old")
    }

    expect run_command("--level easy --seed 7 used").exit_code == 0
    for name in ["easy-7-sheet.svg", "easy-7-key.svg"] {
      expect read_file("used/{name}") == read_file("fresh/{name}")
    }

    expect read_file("used/easy-8-key.svg") == "old"
  })
}

test "two runs can save in one new folder at the same time" with scenarios {
  with_tool(() => {
    check_concurrent("--level easy --seed 7 out", "--level easy --seed {each(7, 8)} out")
  })
}

test "a folder that can't be made is reported" with scenarios {
  with_tool(() => {
    write_file("notes", "not a folder")
    expect run_command("--level easy --seed 7 notes")
      == CommandResult { exit_code: 1, stderr: "letters: \"notes\": it isn't a folder\n" }
  })
}

test "a key that can't be saved is reported, and its name isn't printed" with scenarios {
  with_tool(() => {
    write_file("out/easy-7-key.svg/in-the-way", "")
    expect run_command("--level easy --seed 7 out") == CommandResult {
      exit_code: 1,
      stdout: "easy-7-sheet.svg\n",
      stderr: "letters: \"out/easy-7-key.svg\": it's a folder\n",
    }
  })
}

test "a full disk is reported, and leaves the old pages whole" with scenarios {
  with_tool(() => {
    for name in ["easy-7-sheet.svg", "easy-7-key.svg"] { write_file("out/{name}", "old") }
    main_host().edit_disk(disk => { disk.free_bytes = 1000 })
    result = run_command("--level easy --seed 7 out")
    expect result.exit_code == 1 and result.stdout == "" and result.stderr != ""
    expect read_file("out/easy-7-sheet.svg") == "old" and read_file("out/easy-7-key.svg") == "old"
  })
}

// Hints

// Returns the words of "Your route" on a saved sheet, a row at a time.
fn route_words(name: Str) -> Text {
  picture = read_file(name) else panic("{name} wasn't saved")
  (_, some(route)) = picture.cut_text("<g class='your-route'>") else panic("it has no route")
  lines = route.cut_text("</g>").0.lines()
  lines.filter_map(line => line.strip_suffix("</text>")?.cut_last('>').1).join(" ")
}

test "a hint fills in the first columns, on a sheet that's saved in place of the plain one"
    with scenarios {
  (options, puzzle, hint, words) = each(
    (
      "--level medium --seed 599 --hint 1",
      "medium-599",
      "hint1",
      "Ship 1st Kittiwake 2nd 3rd 4th 5th Collects on day 2 Drops it off at Dagger Point on day 3",
    ),
    (
      "--seed 599 --hint 2",
      "medium-599",
      "hint2",
      "Ship 1st Kittiwake 2nd Seahorse 3rd 4th 5th Collects on day 2 7"
        + " Drops it off at Dagger Point Iron Rock on day 3 9",
    ),
    (
      "--level hard --seed 77 --paper letter --hint 2",
      "hard-77",
      "hint2",
      "Ship 1st Rambler 2nd Seahorse 3rd 4th 5th Collects on day 3 12"
        + " Drops it off at Honey Point Drizzle Reef on day 7 13",
    ),
    (
      "--hint 1 --level easy --seed 4",
      "easy-4",
      "hint1",
      "Ship 1st Mermaid 2nd 3rd 4th 5th Collects on day 2 Drops it off at Amber Rock on day 4",
    ),
  )
  with_tool(() => {
    expect run_command("{options} out")
      == CommandResult { stdout: "{puzzle}-{hint}-sheet.svg\n{puzzle}-key.svg\n" }
    expect route_words("out/{puzzle}-{hint}-sheet.svg") == words
    expect read_file("out/{puzzle}-sheet.svg") is none
  })
}

test "a hinted sheet shares a folder with the plain one, and has the same key" with scenarios {
  with_tool(() => {
    expect run_command("--seed 599 out")
      == CommandResult { stdout: "medium-599-sheet.svg\nmedium-599-key.svg\n" }
    names = ["out/medium-599-sheet.svg", "out/medium-599-key.svg"]
    plain = names.map(name => read_file(name))
    expect run_command("--seed 599 --hint {each(1, 2)} out").exit_code == 0
    expect names.map(name => read_file(name)) == plain
  })
}

test "a hint that would be the whole answer stops a leg short, and says so" with scenarios {
  with_tool(() => {
    expect run_command("--level easy --seed 25 --hint 2 out") == CommandResult {
      stdout: "easy-25-hint2-sheet.svg\neasy-25-key.svg\n",
      stderr: "letters: only the first leg is filled in, since two would be the whole answer\n",
    }

    expect route_words("out/easy-25-hint2-sheet.svg")
      == "Ship 1st Tempest 2nd 3rd 4th 5th Collects on day 4 Drops it off at Fern Cay on day 5"
  })
}

test "a seed that's drawn is only passed over if its answer is too short for the hint" {
  (hint, chosen) = each<(Hint?, Seed)>((none, 25), (1, 25), (2, 4))
  for seed in [25, 7, 4] { Random.below.answer_next(seed) }  // Their answers have 2, 2 and 3 legs.
  (edition, puzzle) = choose_puzzle(:easy, none, hint)
  expect edition.seed == chosen and puzzle.fleet == maker.make(:easy, chosen).fleet
}

// Marking a file. Its lines are tested in class_file.tests, and the wording in report.tests.

// Saves the class's file, and marks it.
fn run_marking(class: Str, options: Str = "") -> CommandResult {
  write_file("class.txt", class)
  run_command("--mark class.txt {options}")
}

test "a class is marked in the file's order, with each pupil's losses" with scenarios {
  class = """
    Puzzle 1290, hard
    Ana: Otter 3 Iguana Head 5, Thistle 7 Bramble 11, K 16 G 18, W 20 C 24
    Ben: N 1 D 4, T 13 B 20, K 21 G 23, W 30 C 34
    Cy: O 3 I 5, T 7 B 11, K 11 G 13, W 20 C 24
    Dee: O 3 I 5, T 7 B 11, S 15 F 16
    Eli:
    """
  printed = """
    Puzzle 1290, hard: home on day 24.
    Ana: right.
    Ben: late by 10 days.
      Taking Nightjar on day 1 loses 10 days.
    Cy: broken in leg 3.
      Kingfisher can't collect it until after day 11.
    Dee: unfinished at Flint Holm.
      Taking Starling on day 15 loses 10 days.
    Eli: unfinished at Eider Reef.
    5 marked: 1 right, 1 late, 2 unfinished, 1 broken.
    """
  with_tool(() => {
    expect run_marking(class) == CommandResult { stdout: "{printed}\n" }
  })
}

test "two files that each begin with a byte-order mark can be joined" with scenarios {
  class = "\u{feff}Puzzle 25, easy\r\nAna: T 4 F 5, K 6 C 8\r\n"
    + "\u{feff}Puzzle 56, easy\r\nBo: L 4 I 7, T 12 G 15\r\n"
  printed = """
    Puzzle 25, easy: home on day 8.
    Ana: right.
    Puzzle 56, easy: home on day 15.
    Bo: right.
    2 marked: 2 right, 0 late, 0 unfinished, 0 broken.
    """
  with_tool(() => {
    expect run_marking(class) == CommandResult { stdout: "{printed}\n" }
  })
}

test "byte-order marks may come before a name, in a route, alone or in pairs" with scenarios {
  class = "\u{feff}Puzzle 25, easy\nAna: T 4 F 5, K 6 C 8\n\u{feff}Cy: T 4 F 5,\u{feff} K 6 C 8\n"
    + "\u{feff}\n\u{feff}\u{feff}Puzzle 56, easy:\nBo: L 4 I 7, T 12 G 15\n\u{feff}"
  printed = """
    Puzzle 25, easy: home on day 8.
    Ana: right.
    Cy: right.
    Puzzle 56, easy: home on day 15.
    Bo: right.
    3 marked: 3 right, 0 late, 0 unfinished, 0 broken.
    """
  with_tool(() => {
    expect run_marking(class) == CommandResult { stdout: "{printed}\n" }
  })
}

test "an empty file still has a tally" with scenarios {
  with_tool(() => {
    expect run_marking("")
      == CommandResult { stdout: "0 marked: 0 right, 0 late, 0 unfinished, 0 broken.\n" }
  })
}

test "if any line is bad, each one is reported and nobody is marked" with scenarios {
  with_tool(() => {
    class =
      "Puzzle 25, easy\nAna: T 4 F 5, K 6 C 8\nBen: T 4 F, K 6 C 8\n\nCy: T 4 F 5, Walrus 6 C 8\n"
    expect run_marking(class) == CommandResult {
      exit_code: 1,
      stderr: "letters: line 3: leg 1 should be a ship, a day, an island and a day\n"
        + "letters: line 5: there's no ship \"Walrus\" in Puzzle 25, easy\n",
    }
  })
}

test "a class's file that can't be read is reported" with scenarios {
  with_tool(() => {
    write_file("folder/inside", "")
    write_file("latin-1.txt", [u8('Z'), 'o', 0xeb, ':'])
    name = each("missing.txt", "folder", "latin-1.txt")
    result = run_command("--mark {name}")
    expect result.exit_code == 1 and result.stdout == "" and result.stderr.contains(name)
  })
}

// These tests run the real main on a simulated machine.
import server/scenarios {
  CommandResult, check_concurrent, main_host, read_file, run_command, write_file,
}

fn with_tool(scene: fn()) {
  scenarios.run(main, autostart: false, files: [("notes", "not a folder")], scene)
}

test "it saves the puzzle in a new folder, and prints what it saved" with scenarios {
  with_tool(() => {
    expect run_command("--level easy --seed 7 class/monday")
      == CommandResult { stdout: "easy-7-sheet.svg\neasy-7-key.svg\n" }
    puzzle = maker.make(:easy, 7)
    expect read_file("class/monday/easy-7-sheet.svg")
      == sheet.draw(puzzle.chart, puzzle.fleet, :easy, "Puzzle 7, easy", :a4)
    expect read_file("class/monday/easy-7-key.svg") == key.draw(puzzle, "Puzzle 7, easy", :a4)
  })
}

test "Letter pages are Letter's size, and A4 pages replace them" with scenarios {
  with_tool(() => {
    for (option, size) in [
      ("--paper letter", `width="215.9mm" height="279.4mm"`),
      ("--paper a4", `width="210mm" height="297mm"`),
    ] {
      expect run_command("--level medium --seed 599 {option} out")
        == CommandResult { stdout: "medium-599-sheet.svg\nmedium-599-key.svg\n" }
      for page in ["sheet", "key"] {
        expect read_file("out/medium-599-{page}.svg") is some(picture) and picture.contains(size)
      }
    }
  })
}

test "any other paper is refused by name, and nothing is saved" with scenarios {
  with_tool(() => {
    result = run_command("--seed 7 {each("--paper legal out", "out --paper a3", "out --paper")}")
    expect result.exit_code == 2 and result.stdout == "" and result.stderr.contains("--paper")
    expect read_file("out/medium-7-sheet.svg") is none and read_file("out/medium-7-key.svg") is none
  })
}

test "a wrong command line is refused" with scenarios {
  with_tool(() => {
    result = run_command(each("", "out --seed -1", "out --seed x", "out --level fiendish"))
    expect result.exit_code == 2 and result.stdout == "" and result.stderr != ""
  })
}

test "a folder that can't be made is reported" with scenarios {
  with_tool(() => {
    expect run_command("--level easy --seed 7 notes")
      == CommandResult { exit_code: 1, stderr: "letters: \"notes\": it isn't a folder\n" }
  })
}

test "files of the same name are replaced, and others are left alone" with scenarios {
  with_tool(() => {
    expect run_command("--level easy --seed 7 fresh").exit_code == 0
    for name in ["easy-7-sheet.svg", "easy-7-key.svg", "easy-8-key.svg"] {
      write_file("used/{name}", "old")
    }

    expect run_command("--level easy --seed 7 used").exit_code == 0
    for name in ["easy-7-sheet.svg", "easy-7-key.svg"] {
      expect read_file("used/{name}") == read_file("fresh/{name}")
    }

    expect read_file("used/easy-8-key.svg") == "old"
  })
}

test "a key that can't be saved is reported, and its name isn't printed" with scenarios {
  with_tool(() => {
    write_file("out/easy-7-key.svg/in-the-way", "")
    expect run_command("--level easy --seed 7 out") == CommandResult {
      exit_code: 1,
      stdout: "easy-7-sheet.svg\n",
      stderr: "letters: \"out/easy-7-key.svg\": it's a folder\n",
    }
  })
}

test "a full disk is reported, and leaves the old pages whole" with scenarios {
  with_tool(() => {
    for name in ["easy-7-sheet.svg", "easy-7-key.svg"] { write_file("out/{name}", "old") }
    main_host().edit_disk(disk => { disk.free_bytes = 1000 })
    result = run_command("--level easy --seed 7 out")
    expect result.exit_code == 1 and result.stdout == "" and result.stderr != ""
    expect read_file("out/easy-7-sheet.svg") == "old" and read_file("out/easy-7-key.svg") == "old"
  })
}

test "two runs can save in one new folder at the same time" with scenarios {
  with_tool(() => {
    check_concurrent("--level easy --seed 7 out", "--level easy --seed {each(7, 8)} out")
  })
}

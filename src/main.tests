// These tests run the real main on a simulated machine.
import server/scenarios { CommandResult, check_concurrent, read_file, run_command, write_file }

fn with_tool(scene: fn()) { scenarios.run(main, autostart: false, scene) }

test "the seed and the level choose the sheet" with scenarios {
  with_tool(() => {
    first = run_command("sheet --seed 1")
    expect first.stdout.starts_with("<svg ") and first.stdout.contains("Level 1 of 5")
    expect run_command("sheet -s 1 -l 1") == first
    expect run_command("sheet --seed 2") != first
    expect run_command("sheet --seed 1 --level 5").stdout.contains("Level 5 of 5")
  })
}

test "a sheet that's saved is the one that would be printed" with scenarios {
  with_tool(() => {
    expect run_command("sheet --seed 1 --out bear.svg") == CommandResult {}
    expect read_file("bear.svg") == run_command("sheet --seed 1").stdout
  })
}

test "a wrong command line is refused" with scenarios {
  (arguments, complaint) = each(
    ("", "a command is needed"),
    ("sheet", "--seed is needed"),
    ("sheet -s -1", "--seed is out of range"),
    ("sheet -s bear", "--seed has to be an integer"),
    ("sheet -s 1 -l 0", "--level must be 1 to 5"),
    ("sheet -s 1 -l 6", "--level must be 1 to 5"),
    ("year -s 1", "too few arguments for FOLDER: expected 1"),
    ("year out -s 1 -w 0", "--weeks must be 1 to 53"),
    ("year out -s 1 -w 54", "--weeks must be 1 to 53"),
  )
  with_tool(() => {
    expect run_command(arguments)
      == CommandResult { exit_code: 2, stderr: "teddy: {complaint} (see --help)\n" }
  })
}

test "a page that can't be saved is reported" with scenarios {
  with_tool(() => {
    expect run_command("sheet --seed 1 --out nowhere/bear.svg") == CommandResult {
      exit_code: 1,
      stderr: "teddy: \"nowhere/bear.svg\": no such file or folder\n",
    }
  })
}

test "a key has a remark for every patch" with scenarios {
  with_tool(() => {
    page = run_command("key --seed 1 --level 5").stdout
    expect page.contains("The Mended Bear")
    for hole in 1..=5 { expect page.count("</tspan> hole {hole}") == 1 }
    expect ["shifted", "mirrored", "other repeat"].sum(flaw => page.count(flaw)) == 10
  })
}

test "each page of a year can be made again from its seed and level" with scenarios {
  with_tool(() => {
    result = run_command("year bears --seed 7 --weeks 2")
    (first, second) = (year.seed_in(1, 7), year.seed_in(2, 7))
    expect result
      == CommandResult { stdout: "week 1: level 1, seed {first}\nweek 2: level 5, seed {second}\n" }
    for page in ["sheet", "key"] {
      expect read_file("bears/{page}-01.svg") == run_command("{page} -s {first} -l 1").stdout
      expect read_file("bears/{page}-02.svg") == run_command("{page} -s {second} -l 5").stdout
    }
  })
}

test "saving replaces a page of the same name, and leaves other files alone" with scenarios {
  with_tool(() => {
    for name in ["sheet-01.svg", "key-01.svg", "sheet-02.svg", "notes.txt", "bear.svg"] {
      write_file("bears/{name}", "old")
    }

    expect run_command("year bears --seed 7 --weeks 1").exit_code == 0
    expect run_command("key --seed 7 --out bears/bear.svg") == CommandResult {}
    for name in ["sheet-01.svg", "key-01.svg", "bear.svg"] {
      expect read_file("bears/{name}") is some(page) and page.starts_with("<svg ")
    }

    for name in ["sheet-02.svg", "notes.txt"] { expect read_file("bears/{name}") == "old" }
  })
}

test "a year stops at a page that can't be saved, and doesn't list that week" with scenarios {
  page = each("sheet", "key")
  with_tool(() => {
    write_file("bears/{page}-01.svg/in-the-way", "")
    write_file("bears/sheet-03.svg", "old")  // A year that fails doesn't point this out.
    expect run_command("year bears --seed 7 --weeks 2")
      == CommandResult { exit_code: 1, stderr: "teddy: \"bears/{page}-01.svg\": it's a folder\n" }
  })
}

const left_alone = "teddy: the folder also has pages for later weeks, which were left alone"

test "a shorter year points out a longer one's last week, and leaves it alone" with scenarios {
  set_time_limit(120s)
  with_tool(() => {
    expect run_command("year bears -s 1 -w 4") == CommandResult {
      stdout: "week 1: level 1, seed 7029201\nweek 2: level 2, seed 7029202\n"
        + "week 3: level 4, seed 7029203\nweek 4: level 5, seed 7029204\n",
    }

    last_week = ["bears/sheet-04.svg", "bears/key-04.svg"]
    pages = last_week.map(name => read_file(name) else panic("week 4 wasn't saved"))

    expect run_command("year bears -s 2 -w 3") == CommandResult {
      stdout: "week 1: level 1, seed 1021701\nweek 2: level 3, seed 1021702\n"
        + "week 3: level 5, seed 1021703\n",
      stderr: "{left_alone}: 4\n",
    }

    for index, name in last_week { expect read_file(name) == pages[index] }
  })
}

// Saves a year in a folder that has these files, none of which is a page of that year, and returns
// what's on standard error.
fn notice_beside(names: [Text], weeks: Week) -> Text {
  for name in names { write_file("bears/{name}", "old") }
  result = run_command("year bears -s 1 -w {weeks}")
  expect result.exit_code == 0 and result.stdout.lines().size == weeks
  for name in names { expect read_file("bears/{name}") == "old" }
  result.stderr
}

test "either page of any later week is pointed out, and each week once" with scenarios {
  set_time_limit(120s)
  (pages, weeks) = each(("sheet", 1), ("key", 1), ("sheet key", 2))
  with_tool(() => {
    numbers = List.filled_by(100, n => n).filter(n => n == 0 or n > weeks)
    names = numbers.flat_map(n => pages.words().map(page => "{page}-{n.zero_pad(2)}.svg"))
    later = numbers.filter(n => 1 <= n <= 53).map(n => "{n}")
    expect notice_beside(names, weeks) == "{left_alone}: {later.join(", ")}\n"
  })
}

test "later weeks are listed in rising order, across gaps" with scenarios {
  with_tool(() => {
    expect notice_beside(["key-53.svg", "sheet-09.svg", "key-09.svg", "sheet-02.svg"], 1)
      == "{left_alone}: 2, 9, 53\n"
  })
}

test "a name that's only like a page's isn't pointed out" with scenarios {
  with_tool(() => {
    write_file("bears/sheet-01.svg", "old")
    names: List<Text> = [
      "sheet-54.svg", "sheet-2.svg", "key-002.svg", "key-03.png", "notes.txt", "Sheet-04.svg",
      "key-+5.svg", "key-06.svg.bak", "my-key-07.svg", "last-year/key-08.svg",
    ]
    expect notice_beside(names, 1) == ""
    expect read_file("bears/sheet-01.svg") is some(page) and page.starts_with("<svg ")
  })
}

test "a year that's saved but can't list its folder says so, and still succeeds" with scenarios {
  with_tool(() => {
    result = simulate(
      replay: "error(Fs.list, 1, failed(denied))",
      () => run_command("year bears -s 1 -w 1"),
    )
    expect result == CommandResult {
      stdout: "week 1: level 1, seed 7029201\n",
      stderr: "teddy: couldn't look for pages of later weeks: \"bears\": access is denied\n",
    }
  })
}

// The seed in the title of a page of a year's first week, or none if it has none.
fn seed_on(page: Str) -> u64? {
  text = try read_file("bears/{page}-01.svg")
  text.cut_text(", seed ").1?.cut('<').0.to_u64()
}

test "a year that fills the disk doesn't leave last year's key beside a new sheet" with scenarios {
  set_time_limit(120s)
  with_tool(() => {
    expect run_command("year bears --seed 7 --weeks 1").exit_code == 0
    result = simulate(
      replay: "error(Disk.write_at, 2, failed(full))",
      () => run_command("year bears --seed 8 --weeks 1"),
    )
    expect result.exit_code == 1
    expect read_file("bears/key-01.svg") is some(page) and page.contains("Unfinished key")
  })
}

test "however a year stops, no sheet is left with another's key" with scenarios {
  set_time_limit(120s)
  with_tool(() => {
    expect run_command("year bears --seed 7 --weeks 1").exit_code == 0
    result = simulate(() => run_command("year bears --seed 8 --weeks 1"))

    (sheet_seed, key_seed) = (seed_on("sheet"), seed_on("key"))
    expect sheet_seed == year.seed_in(1, 7) or sheet_seed == year.seed_in(1, 8)
    expect key_seed == sheet_seed or read_file("bears/key-01.svg") == key.unfinished()
    if result.exit_code == 0 { expect key_seed == year.seed_in(1, 8) }
  })
}

test "two years that are saved in one folder at once don't mix their pages" with scenarios {
  set_time_limit(120s)
  with_tool(() => {
    check_concurrent("year bears --seed 7 --weeks 1", "year bears --seed 8 --weeks 1")
  })
}

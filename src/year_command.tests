import server/scenarios { CommandResult, check_concurrent, read_file, run_command, write_file }
import ./main { saved_file, with_tool }
import /test/tags { check_tags }

const left_alone = "teddy: the folder also has pages for later weeks, which were left alone"

// Saves a year in a folder that has these files, none of which is a page of that year, and returns
// what's on standard error.
fn notice_beside(names: [Text], weeks: Week) -> Text {
  for name in names { write_file("bears/{name}", "old") }
  result = run_command("year bears -s 1 -w {weeks}")
  expect result.exit_code == 0 and result.stdout.lines().size == weeks
  for name in names { expect read_file("bears/{name}") == "old" }
  result.stderr
}

// The seed in the title of a page of a year's first week, or none if it has none.
fn seed_on(page: Str) -> u64? {
  text = try read_file("bears/{page}-01.svg")
  text.cut_text(", seed ").1?.cut('<').0.to_u64()
}

test "each page of a year can be made again from its seed and level" with scenarios {
  with_tool(() => {
    result = run_command("year bears --seed 7 --weeks 2")
    (first, second) = (year.seed_in(1, 7), year.seed_in(2, 7))
    expect result
      == CommandResult { stdout: "week 1: level 1, seed {first}\nweek 2: level 5, seed {second}\n" }
    for page in ["sheet", "key"] {
      expect read_file("bears/{page}-01.svg") == run_command("{page} -s {first} -l 1").stdout
      expect read_file("bears/{page}-02.svg") == run_command("{page} -s {second} -l 5").stdout
    }
  })
}

test "a year from the largest seed has a sheet and a key for each week" with scenarios {
  set_time_limit(120s)
  with_tool(() => {
    expect run_command("year bears/ -s 18446744073709551615 -w 6") == CommandResult {
      stdout: "week 1: level 1, seed 5598901\nweek 2: level 2, seed 5598902\n"
        + "week 3: level 3, seed 5598903\nweek 4: level 4, seed 5598904\n"
        + "week 5: level 5, seed 5598905\nweek 6: level 5, seed 5598906\n",
    }

    for week in 1..=6 {
      for page in ["sheet", "key"] {
        expect saved_file("bears/{page}-0{week}.svg").contains(", seed 559890{week}</title>")
      }
    }
  })
}

test "with --letters, a year's sheets have tags, and the rest is the same" with scenarios {
  set_time_limit(120s)
  with_tool(() => {
    printed = "week 1: level 1, seed 1021701\nweek 2: level 5, seed 1021702\n"
    expect run_command("year bears -s 2 -w 2 --letters") == CommandResult { stdout: printed }
    expect run_command("year plain -s 2 -w 2") == CommandResult { stdout: printed }
    for (week, letters) in [("01", "ABCDEF"), ("02", "ABCDEFGHIJKLMNO")] {
      (sheet_name, key_name) = ("sheet-{week}.svg", "key-{week}.svg")
      check_tags(saved_file("bears/{sheet_name}"), saved_file("plain/{sheet_name}"), letters)
      expect saved_file("bears/{key_name}") == saved_file("plain/{key_name}")
    }
  })
}

test "saving replaces a page of the same name, and leaves other files alone" with scenarios {
  with_tool(() => {
    for name in ["sheet-01.svg", "key-01.svg", "sheet-02.svg", "notes.txt", "bear.svg"] {
      write_file("bears/{name}", "old")
    }

    expect run_command("year bears --seed 7 --weeks 1").exit_code == 0
    expect run_command("key --seed 7 --out bears/bear.svg") == CommandResult {}
    for name in ["sheet-01.svg", "key-01.svg", "bear.svg"] {
      expect read_file("bears/{name}") is some(page) and page.starts_with("<svg ")
    }

    for name in ["sheet-02.svg", "notes.txt"] { expect read_file("bears/{name}") == "old" }
  })
}

test "a year stops at a page that can't be saved, and doesn't list that week" with scenarios {
  page = each("sheet", "key")
  with_tool(() => {
    write_file("bears/{page}-01.svg/in-the-way", "")
    write_file("bears/sheet-03.svg", "old")  // A year that fails doesn't point this out.
    expect run_command("year bears --seed 7 --weeks 2")
      == CommandResult { exit_code: 1, stderr: "teddy: \"bears/{page}-01.svg\": it's a folder\n" }
  })
}

test "a shorter year points out a longer one's last week, and leaves it alone" with scenarios {
  set_time_limit(120s)
  with_tool(() => {
    expect run_command("year bears -s 1 -w 4") == CommandResult {
      stdout: "week 1: level 1, seed 7029201\nweek 2: level 2, seed 7029202\n"
        + "week 3: level 4, seed 7029203\nweek 4: level 5, seed 7029204\n",
    }

    last_week = ["bears/sheet-04.svg", "bears/key-04.svg"]
    pages = last_week.map(name => saved_file(name))

    expect run_command("year bears -s 2 -w 3") == CommandResult {
      stdout: "week 1: level 1, seed 1021701\nweek 2: level 3, seed 1021702\n"
        + "week 3: level 5, seed 1021703\n",
      stderr: "{left_alone}: 4\n",
    }

    for index, name in last_week { expect read_file(name) == pages[index] }
  })
}

test "either page of any later week is pointed out, and each week once" with scenarios {
  set_time_limit(120s)
  (pages, weeks) = each(("sheet", 1), ("key", 1), ("sheet key", 2))
  with_tool(() => {
    numbers = List.filled_by(100, n => n).filter(n => n == 0 or n > weeks)
    names = numbers.flat_map(n => pages.words().map(page => "{page}-{n.zero_pad(2)}.svg"))
    later = numbers.filter(n => 1 <= n <= 53).map(n => "{n}")
    expect notice_beside(names, weeks) == "{left_alone}: {later.join(", ")}\n"
  })
}

test "later weeks are listed in rising order, across gaps" with scenarios {
  with_tool(() => {
    expect notice_beside(["key-53.svg", "sheet-09.svg", "key-09.svg", "sheet-02.svg"], 1)
      == "{left_alone}: 2, 9, 53\n"
  })
}

test "a name that's only like a page's isn't pointed out" with scenarios {
  with_tool(() => {
    write_file("bears/sheet-01.svg", "old")
    names: List<Text> = [
      "sheet-54.svg", "sheet-2.svg", "key-002.svg", "key-03.png", "notes.txt", "Sheet-04.svg",
      "key-+5.svg", "key-06.svg.bak", "my-key-07.svg", "last-year/key-08.svg",
    ]
    expect notice_beside(names, 1) == ""
    expect read_file("bears/sheet-01.svg") is some(page) and page.starts_with("<svg ")
  })
}

test "a year that's saved but can't list its folder says so, and still succeeds" with scenarios {
  with_tool(() => {
    result = simulate(
      replay: "error(Fs.list, 1, failed(denied))",
      () => run_command("year bears -s 1 -w 1"),
    )
    expect result == CommandResult {
      stdout: "week 1: level 1, seed 7029201\n",
      stderr: "teddy: couldn't look for pages of later weeks: \"bears\": access is denied\n",
    }
  })
}

test "a path of only dots is still the working folder, or the root" {
  expect without_last_dots("././.") == "." and without_last_dots("/./.") == "/"
}

test "a year is saved in a folder whose path ends in a dot" with scenarios {
  set_time_limit(120s)
  with_tool(() => {
    write_file("bears/key-03.svg", "old")
    printed = "week 1: level 1, seed 7029201\nweek 2: level 5, seed 7029202\n"
    expect run_command("year bears/. -s 1 -w 2")
      == CommandResult { stdout: printed, stderr: "{left_alone}: 3\n" }
    expect run_command("year plain -s 1 -w 2") == CommandResult { stdout: printed }
    for name in ["sheet-01.svg", "key-01.svg", "sheet-02.svg", "key-02.svg"] {
      expect saved_file("bears/{name}") == saved_file("plain/{name}")
    }

    expect read_file("bears/key-03.svg") == "old"

    expect run_command("year new/bears/./. -s 2 -w 1")
      == CommandResult { stdout: "week 1: level 1, seed 1021701\n" }
    for page in ["sheet", "key"] {
      expect saved_file("new/bears/{page}-01.svg") == run_command("{page} -s 1021701").stdout
    }
  })
}

test "a year that fills the disk doesn't leave last year's key beside a new sheet" with scenarios {
  set_time_limit(120s)
  with_tool(() => {
    expect run_command("year bears --seed 7 --weeks 1").exit_code == 0
    result = simulate(
      replay: "error(Disk.write_at, 2, failed(full))",
      () => run_command("year bears --seed 8 --weeks 1"),
    )
    expect result.exit_code == 1
    expect read_file("bears/key-01.svg") is some(page) and page.contains("Unfinished key")
  })
}

test "however a year stops, no sheet is left with another's key" with scenarios {
  set_time_limit(120s)
  with_tool(() => {
    expect run_command("year bears --seed 7 --weeks 1").exit_code == 0
    result = simulate(() => run_command("year bears --seed 8 --weeks 1"))

    (sheet_seed, key_seed) = (seed_on("sheet"), seed_on("key"))
    expect sheet_seed == year.seed_in(1, 7) or sheet_seed == year.seed_in(1, 8)
    expect key_seed == sheet_seed or read_file("bears/key-01.svg") == key.unfinished()
    if result.exit_code == 0 { expect key_seed == year.seed_in(1, 8) }
  })
}

test "two years that are saved in one folder at once don't mix their pages" with scenarios {
  set_time_limit(120s)
  with_tool(() => {
    check_concurrent("year bears --seed 7 --weeks 1", "year bears --seed 8 --weeks 1")
  })
}

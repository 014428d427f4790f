import server/scenarios { CommandResult, read_file, run_command, write_file }
import ./main { saved_file, with_tool }
import /test/solver { check_pages }
import /test/tags { check_tags }
import /test/viewer { View, pages_of }

// Runs `class`, which has to print these lines, and returns the pages that it saved.
fn class_pages(list: Str, options: Str, lines: [Text]) -> List<Text> {
  write_file("list.txt", list)
  expect run_command("class list.txt {options}")
    == CommandResult { stdout: lines.join("\n") + "\n" }
  pages_of(saved_file("week.html"))
}

// The pages have to be a sheet for each name, and then the answers, which have every name.
fn expect_named(pages: [Text], names: [Str]) {
  expect pages.size == names.size + 1
  answer_page = View(pages[names.size])
  for index, name in names {
    expect View(pages[index]).says(name) and answer_page.says(name)
  }
}

test "a class gets a named sheet for each child, and a page of answers" with scenarios {
  set_time_limit(120s)
  with_tool(() => {
    write_file("week.html", "old")
    pages = class_pages("Ana\nBen\nCleo\nDev\n", "--seed 1 --week 1 --out week.html", [
      "Ana: level 1, seed 7029201: 1 = B, 2 = F",
      "Ben: level 1, seed 7029301: 1 = E, 2 = C",
      "Cleo: level 1, seed 7029501: 1 = C, 2 = E",
      "Dev: level 1, seed 7029601: 1 = F, 2 = C",
    ])
    expect_named(pages, ["Ana", "Ben", "Cleo", "Dev"])

    check_pages(pages[2], run_command("key -s 7029501 -l 1").stdout, 7_029_501, 1)
  })
}

test "with Ben off the list, Cleo gets another sheet, as the help warns" with scenarios {
  set_time_limit(120s)
  with_tool(() => {
    _ = class_pages("Ana\nCleo\nDev\n", "-s 1 --week 1 --keys -o week.html", [
      "Ana: level 1, seed 7029201: 1 = B, 2 = F",
      "Cleo: level 1, seed 7029301: 1 = E, 2 = C",
      "Dev: level 1, seed 7029501: 1 = C, 2 = E",
    ])
    expect run_command("class --help").stdout
      .contains("a change to the list can change that child's sheet and every later one")
  })
}

test "each child's level comes from the week's, and every page has the week" with scenarios {
  set_time_limit(120s)
  with_tool(() => {
    list = "Ana\nBen, +1\nCleo, -1\nDev, 1\nEli, +4\nFay, -4\n"
    pages = class_pages(list, "-s 2027 --week 18 -o week.html", [
      "Ana: level 3, seed 5257418: 1 = A, 2 = B, 3 = H",
      "Ben: level 4, seed 5257518: 1 = H, 2 = D, 3 = L, 4 = I",
      "Cleo: level 2, seed 5257618: 1 = G, 2 = C, 3 = D",
      "Dev: level 1, seed 5257718: 1 = E, 2 = F",
      "Eli: level 5, seed 5258018: 1 = C, 2 = G, 3 = K, 4 = B, 5 = J",
      "Fay: level 1, seed 5258118: 1 = D, 2 = F",
    ])
    expect pages.size == 7 and pages[..6].all(picture => View(picture).says("Week 18"))
    expect View(pages[6]).says("Answers for Week 18")
  })
}

test "a year of one week is at level 1, and a child's level moves from that" with scenarios {
  set_time_limit(120s)
  with_tool(() => {
    list = "Ana 2\n\u{a0}Ben\u{3000}, +4\n \t \nCleo, -1\n"
    pages = class_pages(list, "-s 18446744073709551615 --week 1 -w 1 -o week.html", [
      "Ana 2: level 1, seed 5598901: 1 = E, 2 = D",
      "Ben: level 5, seed 5599001: 1 = J, 2 = M, 3 = D, 4 = L, 5 = E",
      "Cleo: level 1, seed 5599101: 1 = A, 2 = F",
    ])
    expect_named(pages, ["Ana 2", "Ben", "Cleo"])
  })
}

test "with --keys, each child's key follows, and solves that child's sheet" with scenarios {
  set_time_limit(120s)
  with_tool(() => {
    wide = "W".repeat(30)
    list = "\u{feff}Zoë <b> & O'Neil,\r\n\r\n  {wide} , +1 \r\nMary Jo,-2"
    pages = class_pages(list, "-s 2 --week 6 -w 6 --keys -o week.html", [
      "Zoë <b> & O'Neil: level 5, seed 1021706: 1 = J, 2 = B, 3 = H, 4 = E, 5 = A",
      "{wide}: level 5, seed 1021806: 1 = O, 2 = H, 3 = I, 4 = B, 5 = D",
      "Mary Jo: level 3, seed 1021906: 1 = B, 2 = I, 3 = E",
    ])
    expect pages.size == 7
    for index, (seed, level) in [(1_021_706, 5), (1_021_806, 5), (1_021_906, 3)] {
      check_pages(pages[index], pages[index + 4], u64(seed), level)
    }

    expect [1, 3, 5].all(index => View(pages[index]).says(wide))
  })
}

test "with --letters, a class's sheets have tags, and the rest is the same" with scenarios {
  set_time_limit(120s)
  with_tool(() => {
    (list, options) = ("Ana\nBen, 4\n", "-s 1 --week 1 --keys -o week.html")
    lines: List<Text> = [
      "Ana: level 1, seed 7029201: 1 = B, 2 = F",
      "Ben: level 4, seed 7029301: 1 = I, 2 = G, 3 = D, 4 = H",
    ]
    tagged = class_pages(list, "{options} --letters", lines)
    plain = class_pages(list, options, lines)
    expect tagged.size == 5 and tagged[2..] == plain[2..]
    check_tags(tagged[0], plain[0], "ABCDEF")
    check_tags(tagged[1], plain[1], "ABCDEFGHIJKL")
  })
}

test "Ana and ana are two children, whose sheets have no tags unless asked for" with scenarios {
  set_time_limit(120s)
  with_tool(() => {
    pages = class_pages("Ana, +1\nana, -1\n", "-s 2 --week 18 -o week.html", [
      "Ana: level 4, seed 1021718: 1 = A, 2 = D, 3 = B, 4 = E",
      "ana: level 2, seed 1021918: 1 = C, 2 = B, 3 = A",
    ])
    expect pages.size == 3
    for picture in pages[..2] {
      expect View(picture).captions.count(caption => caption.words == "A") == 1
    }
  })
}

test "a line that shows nothing gets no sheet, and names are kept as typed" with scenarios {
  set_time_limit(120s)
  with_tool(() => {
    list = "Child 2\n\u{200b} \u{2060}\nTable-1,\nBen, +1\nAli\u{200c}reza\n"
    pages = class_pages(list, "-s 1 --week 1 -o week.html", [
      "Child 2: level 1, seed 7029201: 1 = B, 2 = F",
      "Table-1: level 1, seed 7029301: 1 = E, 2 = C",
      "Ben: level 2, seed 7029401: 1 = F, 2 = E, 3 = D",
      "Ali\u{200c}reza: level 1, seed 7029701: 1 = C, 2 = A",
    ])
    expect_named(pages, ["Child 2", "Table-1", "Ben", "Ali\u{200c}reza"])
  })
}

test "a list that's refused names its first bad line, and nothing is saved" with scenarios {
  (list, complaint) = each<(Text, Text)>(
    ("Ana\nBen\n\n Ana , 2\nCleo, 6\n", "line 4: that name is already in the list"),
    ("Ana, 5\nBen, +5\n", "line 2: after the comma there can only be 1 to 5, +1 to +4 or -1 to -4"),
    ("Ana\nBen +1\nCleo\n", "line 2: a level needs a comma before it"),
    ("Ana, 2\n\nBen; 2 \r\nCleo-1\n", "line 3: a level needs a comma before it"),
    ("\u{feff}Ana\nBen\n\u{feff}Ana\n", "line 3: that name is already in the list"),
    ("Ana\n\u{200b}\n\u{200e}, 2\n", "line 3: there's no name before the comma"),
    ("\n \r\n\u{200b}\n", "line 1: the list has no children"),
    ("Zoë\nZoe\nZoe\u{308}\n", "line 3: that name is already in the list"),
    ("{"W".repeat(30)}\n{"M".repeat(31)}\n", "line 2: the name has more than 30 characters"),
    (
      "Ana\nBen, 2\u{200b}\n",
      "line 2: after the comma there can only be 1 to 5, +1 to +4 or -1 to -4",
    ),
    (
      List.filled_by(41, i => "Child {i + 1}\n").join(""),
      "line 41: the list has more than 40 children",
    ),
  )
  earlier = each<Text?>(none, "old")
  with_tool(() => {
    write_file("list.txt", list)
    if earlier is some(text) { write_file("week.html", text) }
    expect run_command("class list.txt -s 1 --week 1 -o week.html")
      == CommandResult { exit_code: 1, stderr: "teddy: {complaint}\n" }
    expect read_file("week.html") == earlier
  })
}

test "a list that's missing is reported, and the earlier week is kept" with scenarios {
  with_tool(() => {
    write_file("week.html", "old")
    expect run_command("class list.txt -s 1 --week 1 -o week.html")
      == CommandResult { exit_code: 1, stderr: "teddy: \"list.txt\": no such file or folder\n" }
    expect read_file("week.html") == "old"
  })
}

test "a class that can't be read or saved prints nothing, and changes no file" with scenarios {
  (list, out, complaint) = each(
    ("lost.txt", "taken/note.txt", "\"lost.txt\": no such file or folder"),
    ("list.txt", "taken", "\"taken\": it's a folder"),
    ("list.txt", "./list.txt", "--out names the list itself, which would be lost"),
    ("list.txt --letters", "list.txt", "--out names the list itself, which would be lost"),
  )
  with_tool(() => {
    write_file("list.txt", "Ana\nBen\nCleo\nDev\n")
    write_file("taken/note.txt", "old")
    expect run_command("class {list} -s 1 --week 1 -o {out}")
      == CommandResult { exit_code: 1, stderr: "teddy: {complaint}\n" }
    expect read_file("list.txt") == "Ana\nBen\nCleo\nDev\n" and read_file("taken/note.txt") == "old"
  })
}

test "however a class stops, its file is the earlier one or the whole new one" with scenarios {
  set_time_limit(120s)
  with_tool(() => {
    write_file("list.txt", "Ana")
    write_file("week.html", "old")
    result = simulate(() => run_command("class list.txt -s 1 --week 1 -o week.html"))

    saved = saved_file("week.html")
    expect saved == "old" or saved.ends_with("</html>\n")
    if result.exit_code == 1 { expect result.stdout == "" and saved == "old" }

    // After a sync fails, the simulation cuts the power, which does just what the warning says.
    is_warned = result.stderr.starts_with("teddy: the file was saved, but a power cut could undo")
    if result.exit_code == 0 or result.stdout != "" { expect saved != "old" or is_warned }
  })
}

test "a class whose file is in place, but not synced, says so and succeeds" with scenarios {
  with_tool(() => {
    write_file("list.txt", "Ana")
    write_file("week.html", "old")
    result = simulate(
      replay: "error(Disk.sync_yielding, 2, failed(other))",
      () => run_command("class list.txt -s 1 --week 1 -o week.html"),
    )
    expect result == CommandResult {
      stdout: "Ana: level 1, seed 7029201: 1 = B, 2 = F\n",
      stderr: "teddy: the file was saved, but a power cut could undo that: "
        + "\"week.html\": the system reported an error\n",
    }
  })
}

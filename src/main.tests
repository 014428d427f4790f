// These tests run the real main on a simulated machine, to try the command line, `sheet` and `key`.
// The other commands' tests share the two helpers.
import server/scenarios { CommandResult, read_file, run_command, write_file }
import /test/tags { check_tags }

pub fn with_tool(scene: fn()) { scenarios.run(main, autostart: false, scene) }

pub fn saved_file(name: Str) -> Text { read_file(name) else panic("the file wasn't saved") }

test "the seed and the level choose the sheet" with scenarios {
  with_tool(() => {
    first = run_command("sheet --seed 1")
    expect first.stdout.starts_with("<svg ") and first.stdout.contains("Level 1 of 5")
    expect run_command("sheet -s 1 -l 1") == first
    expect run_command("sheet --seed 2") != first
    expect run_command("sheet --seed 1 --level 5").stdout.contains("Level 5 of 5")
  })
}

test "a sheet that's saved is the one that would be printed" with scenarios {
  with_tool(() => {
    expect run_command("sheet --seed 1 --out bear.svg") == CommandResult {}
    expect read_file("bear.svg") == run_command("sheet --seed 1").stdout
  })
}

test "with --letters, each patch has a tag, and the rest of the sheet is the same" with scenarios {
  set_time_limit(120s)
  (options, plain, letters) = each(
    ("-s 1 --letters -o a.svg", "-s 1", "ABCDEF"),
    ("--letters --seed 7 --level 5 --out a.svg", "-s 7 -l 5", "ABCDEFGHIJKLMNO"),
  )
  with_tool(() => {
    expect run_command("sheet {options}") == CommandResult {}
    check_tags(saved_file("a.svg"), run_command("sheet {plain}").stdout, letters)
  })
}

test "a key doesn't take --letters, and isn't saved" with scenarios {
  with_tool(() => {
    expect run_command("key -s 7 -l 5 --letters -o k.svg").exit_code == 2
    expect read_file("k.svg") is none
  })
}

test "a seed that's too large is refused, and nothing is saved" with scenarios {
  with_tool(() => {
    expect run_command("sheet -s 18446744073709551616 -o a.svg")
      == CommandResult { exit_code: 2, stderr: "teddy: --seed is out of range (see --help)\n" }
    expect read_file("a.svg") is none
  })
}

test "a wrong command line is refused" with scenarios {
  (arguments, complaint) = each(
    ("", "a command is needed"),
    ("sheet", "--seed is needed"),
    ("sheet -s -1", "--seed is out of range"),
    ("sheet -s bear", "--seed has to be an integer"),
    ("sheet -s 1 -l 0", "--level must be 1 to 5"),
    ("sheet -s 1 -l 6", "--level must be 1 to 5"),
    ("key -s 7 -l 5 --letters", "unknown option --letters"),
    ("year -s 1", "too few arguments for FOLDER: expected 1"),
    ("year out -s 1 -w 0", "--weeks must be 1 to 53"),
    ("year out -s 1 -w 54", "--weeks must be 1 to 53"),
    ("class -s 1 --week 1 -o week.html", "too few arguments for LIST: expected 1"),
    ("class list.txt -s 1 -o week.html", "--week is needed"),
    ("class list.txt -s 1 --week 1", "--out is needed"),
    ("class list.txt -s 1 --week 0 -o week.html", "--week must be 1 to 53"),
    ("class list.txt -s 1 --week 37 -o week.html", "--week can't be more than --weeks"),
    ("class list.txt -s 1 --week 7 -w 6 -o week.html", "--week can't be more than --weeks"),
  )
  with_tool(() => {
    expect run_command(arguments)
      == CommandResult { exit_code: 2, stderr: "teddy: {complaint} (see --help)\n" }
  })
}

test "a page that can't be saved is reported" with scenarios {
  with_tool(() => {
    expect run_command("sheet --seed 1 --out nowhere/bear.svg") == CommandResult {
      exit_code: 1,
      stderr: "teddy: \"nowhere/bear.svg\": no such file or folder\n",
    }
  })
}

test "a key has a remark for every patch" with scenarios {
  with_tool(() => {
    page = run_command("key --seed 1 --level 5").stdout
    expect page.contains("The Mended Bear")
    for hole in 1..=5 { expect page.count("</tspan> hole {hole}") == 1 }
    expect ["shifted", "mirrored", "other repeat"].sum(flaw => page.count(flaw)) == 10
  })
}

// The command with --class, and with --spares.
import server/scenarios { CommandResult, run_command, write_file }
import ../class_list { numbered_pupils }
import ../main {
  class_listing, lesson_listing, owners_in, saved, sheets_folder, tops_on, with_tool,
}
import ../reader { pages_in }

test "a class list gets two files, on the tops that a lesson would have" with scenarios {
  with_tool(() => {
    write_file("7b.txt", "Ada Okafor, backward\nBen, adding\nChloe, unknown\nDev, backward\n")
    expect run_command("--class 7b.txt --seed 1") == CommandResult {
      stdout: class_listing("58 65 69 76", 1, "4 (adding 1, backward 2, unknown 1)", 1),
    }

    expect sheets_folder().keys().sorted() == ["sheets/class-key.html", "sheets/class.html"]
    expect tops_on("sheets/class-key.html", 4)
      == List.filled(4, [58, 65, 69, 76].list()).flat_map(tops => tops)
    expect run_command("58 65 69 76 --class 7b.txt --seed 1 -o again").exit_code == 0
    expect saved("again/class.html") == saved("sheets/class.html")
  })
}

test "a full class needs a roomy top, and takes turns in a folder with lessons" with scenarios {
  tops = List.filled_by(18, at => "{16 + at}").join(" ")
  full = "40 (adding 0, backward 0, unknown 40)"
  with_tool(() => {
    write_file("full.txt", numbered_pupils(40, "unknown"))
    expect run_command("{tops} --rows 3 --class full.txt --seed 5")
      == CommandResult { stdout: class_listing(tops, 5, full, 3) }

    before = sheets_folder()
    expect run_command("20 15 --rows 3 --class full.txt --seed 5") == CommandResult {
      exit_code: 1,
      stderr: "pyramids: a top of 15 leaves no room for a class set with 3 rows: try a top of 16 or more\n",
    }

    expect sheets_folder() == before
    expect run_command("15 --rows 3 --seed 2")
      == CommandResult { stdout: lesson_listing("15", 2, "sheets", 1) + "Old pages removed: 2\n" }
    expect run_command("32 --class full.txt --seed 2")
      == CommandResult { stdout: class_listing("32", 2, full, 1) + "Old pages removed: 6\n" }
  })
}

test "running a set again with --spares only adds pages, which a later run clears out"
    with scenarios {
  pupils = "4 (adding 1, backward 2, unknown 1)"
  with_tool(() => {
    write_file("7b.txt", "Ada Okafor, backward\nBen, adding\nChloe, unknown\nDev, backward\n")
    expect run_command("--class 7b.txt --seed 1")
      == CommandResult { stdout: class_listing("58 65 69 76", 1, pupils, 1) }

    printed = sheets_folder()
    expect run_command("--class 7b.txt --seed 1 --spares")
      == CommandResult { stdout: class_listing("58 65 69 76", 1, pupils, 1, has_spares: true) }
    expect owners_in("sheets/class.html").join("|")
      == "Ada Okafor|Ben|Chloe|Dev|Spare 1|Spare 2|Spare 3"
    for path, html in printed { expect pages_in(saved(path))[..4] == pages_in(html) }

    before = sheets_folder()
    for top in [500, 5] {
      expect run_command("{top} --spares")
        == CommandResult { exit_code: 2, stderr: "pyramids: --spares needs --class (see --help)\n" }
    }

    expect sheets_folder() == before
    expect run_command("500 --seed 4")
      == CommandResult { stdout: lesson_listing("500", 4, "sheets", 1) + "Old pages removed: 2\n" }
  })
}

test "--spares works with every option, and ahead of the tops" with scenarios {
  pupils = "1 (adding 1, backward 0, unknown 0)"
  options = "--rows 5 --paper letter --class one.txt -o week --seed 3"
  with_tool(() => {
    write_file("one.txt", "Ada, adding\n")
    expect run_command("--spares 400 600 800 {options}") == CommandResult {
      stdout: class_listing("400 600 800", 3, pupils, 2, "week", has_spares: true),
    }

    expect owners_in("week/class.html").join("|")
      == "Ada|Ada|Spare 1|Spare 1|Spare 2|Spare 2|Spare 3|Spare 3"
  })
}

test "spares don't count as pupils, in a full list or an empty one" with scenarios {
  levels = ["backward", "backward", "unknown", "adding"]
  pupils = "40 (adding 10, backward 20, unknown 10)"
  with_tool(() => {
    write_file("full.txt", List.filled_by(40, at => "Pupil {at + 1}, {levels[at % 4]}\n").join(""))
    expect run_command("5000 --rows 6 --class full.txt --spares --seed 8")
      == CommandResult { stdout: class_listing("5000", 8, pupils, 1, has_spares: true) }
    expect owners_in("sheets/class.html").size == 43

    write_file("empty.txt", "Name, Level\n")
    expect run_command("100 --class empty.txt --spares")
      == CommandResult { exit_code: 2, stderr: "pyramids: the class list has no pupils\n" }
  })
}

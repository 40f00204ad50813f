// The lists that the command accepts or refuses, and how their names reach the pages.
import server/scenarios { CommandResult, run_command, write_file }
import ../class_list { numbered_pupils }
import ../main { class_listing, owners_in, saved, sheets_folder, with_tool }
import ../reader { labels_in, words_around_pyramids }

test "a spreadsheet's export works, with every option, from the folder that's saved in"
    with scenarios {
  longest = "Maximiliana Wolkowiak-Featherstonehaughé"
  export = "\u{feff}Name,Level\r\n\"Okafor, Ada\",Backward\r\n\r\n  李明 , \"ADDING\" \r\n"
    + "Tom & <Jo>,backward\r\n{longest},backward"
  with_tool(() => {
    write_file("week/7b.csv", export)
    result = run_command("100 150 200 --rows 5 --paper letter --class week/7b.csv -o week --seed 3")
    expect result == CommandResult {
      stdout: class_listing("100 150 200", 3, "4 (adding 1, backward 3, unknown 0)", 2, "week"),
    }

    expect owners_in("week/class.html").join("|")
      == "Okafor, Ada|Okafor, Ada|李明|李明|Tom & <Jo>|Tom & <Jo>|{longest}|{longest}"
    expect saved("week/class-key.html").contains(`@page { size: letter; margin: 0 }`)
    expect saved("week/7b.csv") == export
  })
}

test "a bad list exits with 2 before its tops are judged, and touches nothing" with scenarios {
  (list, message): (Text, Str) = each(
    (
      "Ada, adding\n\nBen, unknown\n\"Ada\" , backward\nDev, hard\n",
      "line 4 of the class list: an earlier pupil has the same name",
    ),
    (
      "Name, Level\n{numbered_pupils(41, "adding")}",
      "line 42 of the class list: a class has at most 40 pupils",
    ),
    ("Name, Level\n", "the class list has no pupils"),
  )
  with_tool(() => {
    expect run_command("30 --rows 3").exit_code == 0
    before = sheets_folder()
    write_file("7b.txt", list)
    for top in [100, 5] {
      expect run_command("{top} --class 7b.txt")
        == CommandResult { exit_code: 2, stderr: "pyramids: {message}\n" }
    }

    for unreadable in ["missing.txt", "sheets"] {
      result = run_command("5 --class {unreadable}")
      expect result.exit_code == 2 and result.stderr.contains("can't read the class list")
    }

    expect sheets_folder() == before
  })
}

test "a name of 41 characters is refused by its line, counting the heading and an empty row"
    with scenarios {
  longest = "Maximiliana Wolkowiak-Featherstonehaughe"
  with_tool(() => {
    write_file("long.csv", "Name,Level\n,\n{longest},adding\n{longest}s,adding\n")
    expect run_command("100 --class long.csv --seed 1") == CommandResult {
      exit_code: 2,
      stderr: "pyramids: line 4 of the class list: the name has more than 40 characters\n",
    }
  })
}

test "names that are nearly alike, or like a spare's, each get a sheet" with scenarios {
  list = """
    Ada, adding
    ada, adding
    ,
    Ada,7B,backward
    "Bob" Smith "Jr", unknown
    Bob" Smith "Jr, unknown
    Spare 1, unknown

    """
  pupils = "6 (adding 2, backward 1, unknown 3)"
  with_tool(() => {
    write_file("alike.txt", list)
    expect run_command("100 --class alike.txt --spares --seed 1")
      == CommandResult { stdout: class_listing("100", 1, pupils, 1, has_spares: true) }
    expect owners_in("sheets/class.html").join("|")
      == `Ada|ada|Ada,7B|"Bob" Smith "Jr"|Bob" Smith "Jr|Spare 1|Spare 2|Spare 3|Spare 4`
  })
}

test "a quoted line's name is compared, counted and shown as it would be if typed" with scenarios {
  longest = `Maximiliana "Maxi" Wolkowiak-Featherston`
  with_tool(() => {
    write_file(
      "twice.csv",
      `"Robert ""Bob"" Smith, adding"` + "\r\n" + `Robert "Bob" Smith, unknown` + "\r\n",
    )
    expect run_command("100 --class twice.csv --seed 1") == CommandResult {
      exit_code: 2,
      stderr: "pyramids: line 2 of the class list: an earlier pupil has the same name\n",
    }

    write_file(
      "names.csv",
      """
        "Name, Level"
        "Maximiliana ""Maxi"" Wolkowiak-Featherston, adding"
        "Okafor, Ada","unknown"
        נועה כ., adding
        ג'ורג', backward

        """,
    )
    expect run_command("100 --class names.csv --seed 1")
      == CommandResult { stdout: class_listing("100", 1, "4 (adding 2, backward 1, unknown 1)", 1) }

    expect owners_in("sheets/class.html") == [longest, "Okafor, Ada", "נועה כ.", "ג'ורג'"]
    expect words_around_pyramids(saved("sheets/class-key.html")).has(longest)
  })
}

test "a Hebrew name that ends in a mark runs from right to left" with scenarios {
  name = each("נועה כ.", "ג'ורג'")
  with_tool(() => {
    write_file("7b.txt", "{name}, adding\n")
    expect run_command("100 --class 7b.txt").exit_code == 0
    for path in ["sheets/class.html", "sheets/class-key.html"] {
      expect labels_in(saved(path)).any(label => label.words == name and label.is_right_to_left)
    }
  })
}

// These tests run the real main on a simulated machine.
import server/scenarios { CommandResult, check_concurrent, read_file, run_command, set_disk_fault }
import server/scenarios { main_host, power_loss, write_file }
import ./model { brick_at }
import ./reader { labels_in, pages_in, read_pyramids, words_around_pyramids }

fn with_tool(scene: fn()) {
  scenarios.run(main, autostart: false, files: [("notes.txt", "")], scene)
}

fn saved(path: Str) -> Text { read_file(path) else panic("the file wasn't saved") }

fn tops_on(path: Str, rows: Rows) -> List<Int> {
  read_pyramids(saved(path)).map(drawn => drawn.numbers[brick_at(rows - 1, 0)])
}

test "it saves a sheet and a key at each level, and lists them" with scenarios {
  with_tool(() => {
    expect run_command("100 60 --seed 7") == CommandResult {
      stdout: """
        Tops: 100 60
        Seed: 7
        sheets/adding.svg
        sheets/adding-key.svg
        sheets/backward.svg
        sheets/backward-key.svg
        sheets/unknown.svg
        sheets/unknown-key.svg

        """,
    }

    expect saved("sheets/adding.svg").contains(">Adding only<")
    expect saved("sheets/backward.svg").contains(">Working backward<")
    expect saved("sheets/unknown.svg").contains(">Using an unknown<")
    expect tops_on("sheets/backward.svg", 4) == [100, 60]
    expect tops_on("sheets/unknown.svg", 4) == [100, 60]
  })
}

test "with no tops, it fills a page, and the printed seed repeats it" with scenarios {
  with_tool(() => {
    first = run_command("--rows 3")
    expect Set.of(tops_on("sheets/unknown.svg", 3)).size == 6
    seed = first.stdout.lines()[1].trim_prefix("Seed: ")
    expect run_command("--rows 3 --out again --seed {seed}").exit_code == 0
    expect saved("again/unknown.svg") == saved("sheets/unknown.svg")
  })
}

test "the tops and the seed that are printed on a sheet make its key again" with scenarios {
  with_tool(() => {
    expect run_command("--seed 1").exit_code == 0
    expect tops_on("sheets/unknown.svg", 4) == [58, 65, 69, 76]
    expect run_command("58 65 69 76 --seed 1 --out again").exit_code == 0
    expect saved("again/unknown-key.svg") == saved("sheets/unknown-key.svg")
  })
}

test "of three empty bricks, the one that leads to an equation is marked x" with scenarios {
  with_tool(() => {
    expect run_command("40 --rows 3 --seed 2").exit_code == 0
    [drawn] = read_pyramids(saved("sheets/unknown.svg")) else panic("there's one top")
    expect drawn.numbers[brick_at(0, 0)] == 7 and drawn.numbers[brick_at(0, 2)] == 9
    expect drawn.letters.keys() == ["x"] and drawn.letters["x"] == brick_at(0, 1)
    expect saved("sheets/unknown.svg").contains("Then use the brick marked x, and add up")
  })
}

test "tops that don't fit go on further pages" with scenarios {
  with_tool(() => {
    expect run_command("41 42 43 44 45 --paper letter").exit_code == 0
    expect tops_on("sheets/unknown.svg", 4) == [41, 42, 43, 44]
    expect tops_on("sheets/unknown-2.svg", 4) == [45]
    expect tops_on("sheets/adding-key-2.svg", 4) == [45]
    expect saved("sheets/unknown-2.svg").contains(`width="215.9mm" height="279.4mm"`)
    expect saved("sheets/unknown-2.svg").contains(`@page { size: letter; margin: 0 }`)
  })
}

test "a top that's too small is refused, and nothing is saved" with scenarios {
  with_tool(() => {
    expect run_command("100 7") == CommandResult {
      exit_code: 1,
      stderr: "pyramids: found no three fair puzzles with 4 rows and a top of 7: try a top of 32 or more\n",
    }

    expect read_file("sheets/adding.svg") is none
  })
}

test "a round top that leaves little room, but has fair puzzles, isn't refused" with scenarios {
  (rows, top): (Rows, Int) = each((6, 45), (7, 100), (8, 200))
  with_tool(() => {
    expect run_command("--rows {rows} {top} --seed 1").exit_code == 0
    expect tops_on("sheets/unknown.svg", rows) == [top]
  })
}

test "bad options exit with 2, and a folder that can't be made with 3" with scenarios {
  with_tool(() => {
    for arguments in ["0", "-5", "1000001", "ten", "--rows 2", "--rows 9", "--paper a3"] {
      expect run_command(arguments).exit_code == 2
    }

    expect run_command("--out notes.txt").exit_code == 3
    expect run_command("--help").stdout.contains("usage")
  })
}

test "two runs into one folder act as if one ran after the other" with scenarios {
  with_tool(() => check_concurrent("20 --rows 3 --seed 1", "30 --rows 3 --seed 2"))
}

test "so do two runs of different lengths" with scenarios {
  with_tool(() => check_concurrent("1000 1000 1000 --seed 1", "30 --rows 3 --seed 2"))
}

// The files in sheets/ and below it, apart from the hidden drafts that a killed save leaves.
fn sheets_folder() -> Map<Text, Text> {
  paths = main_host().edit_disk(disk => disk.files.keys())
  shown = paths.filter(path => path.starts_with("sheets/") and not path.starts_with("sheets/."))
  Map.of(shown, path => (copy path, saved(path)))
}

// Seed 1 makes two pages at each level and seed 2 makes one, and then this stops seed 2 somehow.
fn check_stopped_run(run: fn(Str) -> CommandResult) {
  with_tool(() => {
    write_file("sheets/adding-3.svg", "<svg/>")
    expect run_command("1000 1000 1000 --seed 1").exit_code == 0
    result = run("30 --rows 3 --seed 2")
    var files = sheets_folder()
    expect files.swap_remove("sheets/adding-3.svg") == "<svg/>"
    pages = files.values()
    expect pages.all(svg => svg.ends_with("</svg>\n"))
    new_count = pages.count(svg => svg.contains("Seed 2"))
    expect new_count == 0 or new_count == pages.size
    if result.exit_code == 0 { expect new_count == 6 }
  })
}

test "a disk that fails partway never leaves pages of two runs" with scenarios {
  operations = each(0..60)
  check_stopped_run(arguments => {
    set_disk_fault(:error_after(operations), optional: true)
    result = run_command(arguments)
    set_disk_fault(:ok)
    expect result.exit_code is 0 | 3
    result
  })
}

test "nor does a run that's killed or loses power partway" with scenarios {
  check_stopped_run(arguments => {
    result = simulate(() => run_command(arguments))
    power_loss()
    result
  })
}

test "a shorter run clears out the old pages, counts them, and leaves other files alone"
    with scenarios {
  with_tool(() => {
    expect run_command("50 60 70 80 90 --seed 1").exit_code == 0
    write_file("sheets/class-list.txt", "Ann")
    result = run_command("100 --seed 2")
    expect tops_on("sheets/unknown.svg", 4) == [100]
    expect tops_on("sheets/unknown-key.svg", 4) == [100]
    expect read_file("sheets/unknown-2.svg") is none
    expect read_file("sheets/unknown-key-2.svg") is none
    expect result.exit_code == 0
    expect result.stdout.ends_with("sheets/unknown-key.svg\nOld pages removed: 6\n")
    expect saved("sheets/class-list.txt") == "Ann"
  })
}

// Few enough that runs and the teacher often want the same name.
const contested_names: List<Text> = [
  "adding.svg",
  "adding-key.svg",
  "adding-1.svg",
  "adding-2.svg",
  "adding-02.svg",
  "adding-key-2.svg",
  "adding-2026.svg",
  "backward-2.svg",
  "unknown-key-3.svg",
  "old/adding-2.svg",
]

type NameAt = Int where 0 <= it < contested_names.size
type PageCount = Int where 1 <= it <= 3

type Action =
  | make(pages: PageCount, paper: Paper, seed: Int)
  | ask_too_small
  | give_bad_option
  | draw_own(NameAt)
  | copy_file(from: NameAt, to: NameAt)

type Actions = List<Action> where it.size <= 8

// What the folder should hold, and the name under which the program wrote each of its pages.
type FolderModel { files: Map<Text, Text> = Map(), given_names: Map<Text, Text> = Map() }

fn FolderModel.write(edit self, path: Str, contents: Str) {
  write_file(path, contents)
  @files[path] = contents
}

fn FolderModel.make(edit self, pages: PageCount, paper: Paper, seed: Int) {
  result = run_command("{"1000 1000 ".repeat(pages)}--paper {paper.name} --seed {seed}")
  lines = result.stdout.lines()
  expect result.exit_code == 0
  paths = lines[2..2 + 6 * pages].map(line => "{line}")
  old_pages = @files.keys().filter(path => @given_names.get(@files[path]) == path)
  count = old_pages.count(path => not paths.has(path))
  expect lines[2 + 6 * pages..].join("|")
    == if count == 0 { "" } else { "Old pages removed: {count}" }
  @files.retain((path, _) => not old_pages.has(path))
  for path in paths {
    expect saved(path).contains(">Seed {seed} · page ")
    @files[path] = saved(path)
    @given_names[saved(path)] = path
  }
}

test "whatever came before, the folder has the last run's pages and the teacher's files" (
  actions: Actions,
) with scenarios {
  with_tool(() => {
    var model = FolderModel {}
    model.make(2, :a4, seed: 1)
    for action in actions + [Action.make(1, :a4, 2)] {
      match action {
        :make(pages, paper, seed) => model.make(pages, paper, seed)
        :ask_too_small => expect run_command("100 10").exit_code == 1
        :give_bad_option => expect run_command("100 --rows 9").exit_code == 2
        :draw_own(at) => model.write("sheets/{contested_names[at]}", "<svg>My own</svg>\n")
        :copy_file(from, to) => if read_file("sheets/{contested_names[from]}") is some(contents) {
          model.write("sheets/{contested_names[to]}", contents)
        }
      }

      expect sheets_folder() == model.files
    }
  })
}

// What a run prints when it saves this many pages at each level.
fn listing(tops: Str, seed: Int, folder: Str, pages: Int) -> Text {
  var printed = "Tops: {tops}\nSeed: {seed}\n"
  for level in ["adding", "backward", "unknown"] {
    for suffix in ["", "-2", "-3"][..pages] {
      printed.add("{folder}/{level}{suffix}.svg\n{folder}/{level}-key{suffix}.svg\n")
    }
  }

  printed
}

test "a run counts only the old pages of its own folder whose names it doesn't use" with scenarios {
  drawing =
    `<svg xmlns="http://www.w3.org/2000/svg"><text x="10" y="20">My own adding sheet</text></svg>`
  own_files = [
    "week/adding-4.svg", "week/unknown-key-2026.svg", "week/notes.txt", "week/old/adding-2.svg",
  ]
  with_tool(() => {
    expect run_command("50 60 70 80 90 --seed 1")
      == CommandResult { stdout: listing("50 60 70 80 90", 1, "sheets", 2) }
    expect run_command("100 10 --seed 2").exit_code == 1
    expect run_command("100 --seed 2")
      == CommandResult { stdout: listing("100", 2, "sheets", 1) + "Old pages removed: 6\n" }
    expect run_command("40 --rows 3 --seed 2")
      == CommandResult { stdout: listing("40", 2, "sheets", 1) }

    for path in own_files { write_file(path, drawing) }
    expect run_command("600 700 800 --rows 8 --seed 3 -o week")
      == CommandResult { stdout: listing("600 700 800", 3, "week", 3) }
    expect run_command("100 --seed 4") == CommandResult { stdout: listing("100", 4, "sheets", 1) }
    expect run_command("100 --paper letter --seed 4 -o week")
      == CommandResult { stdout: listing("100", 4, "week", 1) + "Old pages removed: 12\n" }
    for path in own_files { expect saved(path) == drawing }
  })
}

// What a run prints when it saves a class set.
fn class_listing(tops: Str, seed: Int, pupils: Str, pages: Int, folder: Str = "sheets") -> Text {
  "Tops: {tops}\nSeed: {seed}\nPupils: {pupils}\nPages for each pupil: {pages}\n"
    + "{folder}/class.html\n{folder}/class-key.html\n"
}

fn numbered_pupils(count: Size, level: Str) -> Text {
  List.filled_by(count, at => "Pupil {at + 1}, {level}\n").join("")
}

test "a class list gets two files, on the tops that a lesson would have" with scenarios {
  with_tool(() => {
    write_file("7b.txt", "Ada Okafor, backward\nBen, adding\nChloe, unknown\nDev, backward\n")
    expect run_command("--class 7b.txt --seed 1") == CommandResult {
      stdout: class_listing("58 65 69 76", 1, "4 (adding 1, backward 2, unknown 1)", 1),
    }

    expect sheets_folder().keys().sorted() == ["sheets/class-key.html", "sheets/class.html"]
    expect tops_on("sheets/class-key.html", 4)
      == List.filled(4, [58, 65, 69, 76].list()).flat_map(tops => tops)
    expect run_command("58 65 69 76 --class 7b.txt --seed 1 -o again").exit_code == 0
    expect saved("again/class.html") == saved("sheets/class.html")
  })
}

test "a spreadsheet's export works, with every option, from the folder that's saved in"
    with scenarios {
  longest = "Maximiliana Wolkowiak-Featherstonehaughé"
  export = "\u{feff}Name,Level\r\n\"Okafor, Ada\",Backward\r\n\r\n  李明 , \"ADDING\" \r\n"
    + "Tom & <Jo>,backward\r\n{longest},backward"
  with_tool(() => {
    write_file("week/7b.csv", export)
    result = run_command("100 150 200 --rows 5 --paper letter --class week/7b.csv -o week --seed 3")
    expect result == CommandResult {
      stdout: class_listing("100 150 200", 3, "4 (adding 1, backward 3, unknown 0)", 2, "week"),
    }

    names = pages_in(saved("week/class.html")).map(page => words_around_pyramids(page)[0])
    expect names.join("|")
      == "Okafor, Ada|Okafor, Ada|李明|李明|Tom & <Jo>|Tom & <Jo>|{longest}|{longest}"
    expect saved("week/class-key.html").contains(`@page { size: letter; margin: 0 }`)
    expect saved("week/7b.csv") == export
  })
}

test "a full class needs a roomy top, and takes turns in a folder with lessons" with scenarios {
  tops = List.filled_by(18, at => "{16 + at}").join(" ")
  full = "40 (adding 0, backward 0, unknown 40)"
  with_tool(() => {
    write_file("full.txt", numbered_pupils(40, "unknown"))
    expect run_command("{tops} --rows 3 --class full.txt --seed 5")
      == CommandResult { stdout: class_listing(tops, 5, full, 3) }

    before = sheets_folder()
    expect run_command("20 15 --rows 3 --class full.txt --seed 5") == CommandResult {
      exit_code: 1,
      stderr: "pyramids: a top of 15 leaves no room for a class set with 3 rows: try a top of 16 or more\n",
    }

    expect sheets_folder() == before
    expect run_command("15 --rows 3 --seed 2")
      == CommandResult { stdout: listing("15", 2, "sheets", 1) + "Old pages removed: 2\n" }
    expect run_command("32 --class full.txt --seed 2")
      == CommandResult { stdout: class_listing("32", 2, full, 1) + "Old pages removed: 6\n" }
  })
}

test "a bad list exits with 2 before its tops are judged, and touches nothing" with scenarios {
  (list, message): (Text, Str) = each(
    (
      "Ada, adding\n\nBen, unknown\n\"Ada\" , backward\nDev, hard\n",
      "line 4 of the class list: an earlier pupil has the same name",
    ),
    (
      "Name, Level\n{numbered_pupils(41, "adding")}",
      "line 42 of the class list: a class has at most 40 pupils",
    ),
    ("Name, Level\n", "the class list has no pupils"),
  )
  with_tool(() => {
    expect run_command("30 --rows 3").exit_code == 0
    before = sheets_folder()
    write_file("7b.txt", list)
    for top in [100, 5] {
      expect run_command("{top} --class 7b.txt")
        == CommandResult { exit_code: 2, stderr: "pyramids: {message}\n" }
    }

    for unreadable in ["missing.txt", "sheets"] {
      result = run_command("5 --class {unreadable}")
      expect result.exit_code == 2 and result.stderr.contains("can't read the class list")
    }

    expect sheets_folder() == before
  })
}

test "a class set and another run at once act as if one ran after the other" with scenarios {
  other = each("30 --rows 3 --seed 2", "30 --rows 3 --class 7b.txt --seed 2")
  with_tool(() => {
    write_file("7b.txt", numbered_pupils(2, "adding"))
    check_concurrent("20 --rows 3 --class 7b.txt --seed 1", other)
  })
}

test "a run that's killed or loses power never leaves a class set beside another run"
    with scenarios {
  (first, second) = each(("--class 7b.txt", ""), ("", "--class 7b.txt"))
  with_tool(() => {
    write_file("7b.txt", numbered_pupils(2, "adding"))
    expect run_command("30 --rows 3 --seed 1 {first}").exit_code == 0
    _ = simulate(() => run_command("30 --rows 3 --seed 2 {second}"))
    power_loss()
    pages = sheets_folder().values()
    expect pages.all(page => page.contains(">Seed 1 "))
      or pages.all(page => page.contains(">Seed 2 "))
  })
}

// The first thing that each page of a class's sheets says.
fn owners_in(path: Str) -> List<Text> {
  pages_in(saved(path)).map(page => words_around_pyramids(page)[0])
}

test "running a set again with --spares only adds pages, which a later run clears out"
    with scenarios {
  pupils = "4 (adding 1, backward 2, unknown 1)"
  with_tool(() => {
    write_file("7b.txt", "Ada Okafor, backward\nBen, adding\nChloe, unknown\nDev, backward\n")
    expect run_command("--class 7b.txt --seed 1")
      == CommandResult { stdout: class_listing("58 65 69 76", 1, pupils, 1) }

    printed = sheets_folder()
    expect run_command("--class 7b.txt --seed 1 --spares")
      == CommandResult { stdout: class_listing("58 65 69 76", 1, "{pupils}\nSpares: 3", 1) }
    expect owners_in("sheets/class.html").join("|")
      == "Ada Okafor|Ben|Chloe|Dev|Spare 1|Spare 2|Spare 3"
    for path, html in printed { expect pages_in(saved(path))[..4] == pages_in(html) }

    before = sheets_folder()
    for top in [500, 5] {
      expect run_command("{top} --spares")
        == CommandResult { exit_code: 2, stderr: "pyramids: --spares needs --class (see --help)\n" }
    }

    expect sheets_folder() == before
    expect run_command("500 --seed 4")
      == CommandResult { stdout: listing("500", 4, "sheets", 1) + "Old pages removed: 2\n" }
  })
}

test "--spares works with every option, and ahead of the tops" with scenarios {
  pupils = "1 (adding 1, backward 0, unknown 0)\nSpares: 3"
  options = "--rows 5 --paper letter --class one.txt -o week --seed 3"
  with_tool(() => {
    write_file("one.txt", "Ada, adding\n")
    expect run_command("--spares 400 600 800 {options}")
      == CommandResult { stdout: class_listing("400 600 800", 3, pupils, 2, "week") }
    expect owners_in("week/class.html").join("|")
      == "Ada|Ada|Spare 1|Spare 1|Spare 2|Spare 2|Spare 3|Spare 3"
  })
}

test "spares don't count as pupils, in a full list or an empty one" with scenarios {
  levels = ["backward", "backward", "unknown", "adding"]
  pupils = "40 (adding 10, backward 20, unknown 10)\nSpares: 3"
  with_tool(() => {
    write_file("full.txt", List.filled_by(40, at => "Pupil {at + 1}, {levels[at % 4]}\n").join(""))
    expect run_command("5000 --rows 6 --class full.txt --spares --seed 8")
      == CommandResult { stdout: class_listing("5000", 8, pupils, 1) }
    expect owners_in("sheets/class.html").size == 43

    write_file("empty.txt", "Name, Level\n")
    expect run_command("100 --class empty.txt --spares")
      == CommandResult { exit_code: 2, stderr: "pyramids: the class list has no pupils\n" }
  })
}

test "a folder blocks only the run that needs its name, and that run changes nothing"
    with scenarios {
  with_tool(() => {
    write_file("sheets/class-key.html/notes.txt", "Friday\n")
    write_file("7b.txt", "Ada, adding\n")
    expect run_command("50 60 70 80 90 --seed 1")
      == CommandResult { stdout: listing("50 60 70 80 90", 1, "sheets", 2) }

    before = sheets_folder()
    expect run_command("100 --class 7b.txt --seed 2") == CommandResult {
      exit_code: 3,
      stderr: "pyramids: \"sheets/class-key.html\": it's a folder\n",
    }

    expect sheets_folder() == before
    expect run_command("12 12 12 12 --seed 2")
      == CommandResult { stdout: listing("12 12 12 12", 2, "sheets", 1) + "Old pages removed: 6\n" }
  })
}

test "a run that's killed leaves a teacher's own key, or the new one" with scenarios {
  with_tool(() => {
    expect run_command("30 --rows 3 --seed 2 -o whole").exit_code == 0
    write_file("sheets/adding-key.svg", "My notes")
    _ = simulate(() => run_command("30 --rows 3 --seed 2"))
    held = read_file("sheets/adding-key.svg")
    expect held == "My notes" or held == saved("whole/adding-key.svg")
  })
}

fn count_different_pyramids(key: Str) -> Int {
  bottoms = read_pyramids(key).map(drawn => {
    rows = drawn.numbers.count((brick, _) => brick.row == 0)
    List.filled_by(rows, place => drawn.numbers[brick_at(0, place)])
  })

  Set.of(bottoms).size
}

test "each pupil in a class of 30 gets six different pyramids from six tops of 20" with scenarios {
  with_tool(() => {
    write_file("list.txt", numbered_pupils(30, "adding"))
    expect run_command("--rows 3 20 20 20 20 20 20 --class list.txt --seed 1").exit_code == 0
    expect pages_in(saved("sheets/class-key.html")).map(key => count_different_pyramids(key))
      == List.filled(30, 6)
  })
}

test "the adding sheet gets four different pyramids from four tops of 12" with scenarios {
  with_tool(() => {
    expect run_command("12 12 12 12 --seed 2").exit_code == 0
    expect count_different_pyramids(saved("sheets/adding-key.svg")) == 4
  })
}

test "a run that can't avoid a repeat isn't refused" with scenarios {
  tops = List.filled(12, "16").join(" ")
  pupils = "40 (adding 0, backward 0, unknown 40)\nSpares: 3"
  with_tool(() => {
    write_file("full.txt", numbered_pupils(40, "unknown"))
    expect run_command("{tops} --rows 3 --class full.txt --spares --seed 1")
      == CommandResult { stdout: class_listing(tops, 1, pupils, 2) }
    expect run_command("6 6 6 6 6 6 --rows 3 --seed 1")
      == CommandResult { stdout: listing("6 6 6 6 6 6", 1, "sheets", 1) + "Old pages removed: 2\n" }
    expect count_different_pyramids(saved("sheets/unknown-key.svg")) == 1
  })
}

test "a quoted line's name is compared, counted and shown as it would be if typed" with scenarios {
  longest = `Maximiliana "Maxi" Wolkowiak-Featherston`
  with_tool(() => {
    write_file(
      "twice.csv",
      `"Robert ""Bob"" Smith, adding"` + "\r\n" + `Robert "Bob" Smith, unknown` + "\r\n",
    )
    expect run_command("100 --class twice.csv --seed 1") == CommandResult {
      exit_code: 2,
      stderr: "pyramids: line 2 of the class list: an earlier pupil has the same name\n",
    }

    write_file(
      "names.csv",
      """
        "Name, Level"
        "Maximiliana ""Maxi"" Wolkowiak-Featherston, adding"
        "Okafor, Ada","unknown"
        נועה כ., adding
        ג'ורג', backward

        """,
    )
    expect run_command("100 --class names.csv --seed 1")
      == CommandResult { stdout: class_listing("100", 1, "4 (adding 2, backward 1, unknown 1)", 1) }

    expect owners_in("sheets/class.html") == [longest, "Okafor, Ada", "נועה כ.", "ג'ורג'"]
    expect words_around_pyramids(saved("sheets/class-key.html")).has(longest)
  })
}

test "a Hebrew name that ends in a mark runs from right to left" with scenarios {
  name = each("נועה כ.", "ג'ורג'")
  with_tool(() => {
    write_file("7b.txt", "{name}, adding\n")
    expect run_command("100 --class 7b.txt").exit_code == 0
    for path in ["sheets/class.html", "sheets/class-key.html"] {
      expect labels_in(saved(path)).any(label => label.words == name and label.is_right_to_left)
    }
  })
}

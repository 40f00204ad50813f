// What the folder holds after runs that follow each other, overlap or stop partway.
import server/scenarios { CommandResult, check_concurrent, power_loss, read_file, run_command }
import server/scenarios { set_disk_fault, write_file }
import ../class_list { numbered_pupils }
import ../main { lesson_listing, saved, sheets_folder, tops_on, with_tool }
import ../page { Paper }

// Few enough that runs and the teacher often want the same name.
const contested_names: List<Text> = [
  "adding.svg",
  "adding-key.svg",
  "adding-1.svg",
  "adding-2.svg",
  "adding-02.svg",
  "adding-key-2.svg",
  "adding-2026.svg",
  "backward-2.svg",
  "unknown-key-3.svg",
  "old/adding-2.svg",
]

type NameAt = Int where 0 <= it < contested_names.size
type PageCount = Int where 1 <= it <= 3

type Action =
  | make(pages: PageCount, paper: Paper, seed: Int)
  | ask_too_small
  | give_bad_option
  | draw_own(NameAt)
  | copy_file(from: NameAt, to: NameAt)

type Actions = List<Action> where it.size <= 8

// What the folder should hold, and the name under which the program wrote each of its pages.
type FolderModel { files: Map<Text, Text> = Map(), given_names: Map<Text, Text> = Map() }

fn FolderModel.write(edit self, path: Str, contents: Str) {
  write_file(path, contents)
  @files[path] = contents
}

fn FolderModel.make(edit self, pages: PageCount, paper: Paper, seed: Int) {
  result = run_command("{"1000 1000 ".repeat(pages)}--paper {paper.name} --seed {seed}")
  lines = result.stdout.lines()
  expect result.exit_code == 0
  paths = lines[2..2 + 6 * pages].map(line => "{line}")
  old_pages = @files.keys().filter(path => @given_names.get(@files[path]) == path)
  count = old_pages.count(path => not paths.has(path))
  expect lines[2 + 6 * pages..].join("|")
    == if count == 0 { "" } else { "Old pages removed: {count}" }
  @files.retain((path, _) => not old_pages.has(path))
  for path in paths {
    expect saved(path).contains(">Seed {seed} · page ")
    @files[path] = saved(path)
    @given_names[saved(path)] = path
  }
}

// Seed 1 makes two pages at each level and seed 2 makes one, and then this stops seed 2 somehow.
fn check_stopped_run(run: fn(Str) -> CommandResult) {
  with_tool(() => {
    write_file("sheets/adding-3.svg", "<svg/>")
    expect run_command("1000 1000 1000 --seed 1").exit_code == 0
    result = run("30 --rows 3 --seed 2")
    var files = sheets_folder()
    expect files.swap_remove("sheets/adding-3.svg") == "<svg/>"
    pages = files.values()
    expect pages.all(svg => svg.ends_with("</svg>\n"))
    new_count = pages.count(svg => svg.contains("Seed 2"))
    expect new_count == 0 or new_count == pages.size
    if result.exit_code == 0 { expect new_count == 6 }
  })
}

test "a shorter run clears out the old pages, counts them, and leaves other files alone"
    with scenarios {
  with_tool(() => {
    expect run_command("50 60 70 80 90 --seed 1").exit_code == 0
    write_file("sheets/class-list.txt", "Ann")
    result = run_command("100 --seed 2")
    expect tops_on("sheets/unknown.svg", 4) == [100]
    expect tops_on("sheets/unknown-key.svg", 4) == [100]
    expect read_file("sheets/unknown-2.svg") is none
    expect read_file("sheets/unknown-key-2.svg") is none
    expect result.exit_code == 0
    expect result.stdout.ends_with("sheets/unknown-key.svg\nOld pages removed: 6\n")
    expect saved("sheets/class-list.txt") == "Ann"
  })
}

test "a run counts only the old pages of its own folder whose names it doesn't use" with scenarios {
  drawing =
    `<svg xmlns="http://www.w3.org/2000/svg"><text x="10" y="20">My own adding sheet</text></svg>`
  own_files = [
    "week/adding-4.svg", "week/unknown-key-2026.svg", "week/notes.txt", "week/old/adding-2.svg",
  ]
  with_tool(() => {
    expect run_command("50 60 70 80 90 --seed 1")
      == CommandResult { stdout: lesson_listing("50 60 70 80 90", 1, "sheets", 2) }
    expect run_command("100 10 --seed 2").exit_code == 1
    expect run_command("100 --seed 2")
      == CommandResult { stdout: lesson_listing("100", 2, "sheets", 1) + "Old pages removed: 6\n" }
    expect run_command("40 --rows 3 --seed 2")
      == CommandResult { stdout: lesson_listing("40", 2, "sheets", 1) }

    for path in own_files { write_file(path, drawing) }
    expect run_command("600 700 800 --rows 8 --seed 3 -o week")
      == CommandResult { stdout: lesson_listing("600 700 800", 3, "week", 3) }
    expect run_command("100 --seed 4")
      == CommandResult { stdout: lesson_listing("100", 4, "sheets", 1) }
    expect run_command("100 --paper letter --seed 4 -o week")
      == CommandResult { stdout: lesson_listing("100", 4, "week", 1) + "Old pages removed: 12\n" }
    for path in own_files { expect saved(path) == drawing }
  })
}

test "whatever came before, the folder has the last run's pages and the teacher's files" (
  actions: Actions,
) with scenarios {
  with_tool(() => {
    var model = FolderModel {}
    model.make(2, :a4, seed: 1)
    for action in actions + [Action.make(1, :a4, 2)] {
      match action {
        :make(pages, paper, seed) => model.make(pages, paper, seed)
        :ask_too_small => expect run_command("100 10").exit_code == 1
        :give_bad_option => expect run_command("100 --rows 9").exit_code == 2
        :draw_own(at) => model.write("sheets/{contested_names[at]}", "<svg>My own</svg>\n")
        :copy_file(from, to) => if read_file("sheets/{contested_names[from]}") is some(contents) {
          model.write("sheets/{contested_names[to]}", contents)
        }
      }

      expect sheets_folder() == model.files
    }
  })
}

test "a folder blocks only the run that needs its name, and that run changes nothing"
    with scenarios {
  with_tool(() => {
    write_file("sheets/class-key.html/notes.txt", "Friday\n")
    write_file("7b.txt", "Ada, adding\n")
    expect run_command("50 60 70 80 90 --seed 1")
      == CommandResult { stdout: lesson_listing("50 60 70 80 90", 1, "sheets", 2) }

    before = sheets_folder()
    expect run_command("100 --class 7b.txt --seed 2") == CommandResult {
      exit_code: 3,
      stderr: "pyramids: \"sheets/class-key.html\": it's a folder\n",
    }

    expect sheets_folder() == before
    expect run_command("12 12 12 12 --seed 2") == CommandResult {
      stdout: lesson_listing("12 12 12 12", 2, "sheets", 1) + "Old pages removed: 6\n",
    }
  })
}

test "two runs into one folder act as if one ran after the other" with scenarios {
  with_tool(() => check_concurrent("20 --rows 3 --seed 1", "30 --rows 3 --seed 2"))
}

test "two runs of different lengths act as if one ran after the other" with scenarios {
  with_tool(() => check_concurrent("1000 1000 1000 --seed 1", "30 --rows 3 --seed 2"))
}

test "a class set and another run at once act as if one ran after the other" with scenarios {
  other = each("30 --rows 3 --seed 2", "30 --rows 3 --class 7b.txt --seed 2")
  with_tool(() => {
    write_file("7b.txt", numbered_pupils(2, "adding"))
    check_concurrent("20 --rows 3 --class 7b.txt --seed 1", other)
  })
}

test "a disk that fails partway never leaves pages of two runs" with scenarios {
  operations = each(0..60)
  check_stopped_run(arguments => {
    set_disk_fault(:error_after(operations), optional: true)
    result = run_command(arguments)
    set_disk_fault(:ok)
    expect result.exit_code is 0 | 3
    result
  })
}

test "a run that's killed or loses power never leaves pages of two lessons" with scenarios {
  check_stopped_run(arguments => {
    result = simulate(() => run_command(arguments))
    power_loss()
    result
  })
}

test "a run that's killed or loses power never leaves a class set beside another run"
    with scenarios {
  (first, second) = each(("--class 7b.txt", ""), ("", "--class 7b.txt"))
  with_tool(() => {
    write_file("7b.txt", numbered_pupils(2, "adding"))
    expect run_command("30 --rows 3 --seed 1 {first}").exit_code == 0
    _ = simulate(() => run_command("30 --rows 3 --seed 2 {second}"))
    power_loss()
    pages = sheets_folder().values()
    expect pages.all(page => page.contains(">Seed 1 "))
      or pages.all(page => page.contains(">Seed 2 "))
  })
}

test "a run that's killed leaves a teacher's own key, or the new one" with scenarios {
  with_tool(() => {
    expect run_command("30 --rows 3 --seed 2 -o whole").exit_code == 0
    write_file("sheets/adding-key.svg", "My notes")
    _ = simulate(() => run_command("30 --rows 3 --seed 2"))
    held = read_file("sheets/adding-key.svg")
    expect held == "My notes" or held == saved("whole/adding-key.svg")
  })
}

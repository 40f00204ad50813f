// The command's options, and the lessons that it saves.
import server/scenarios { CommandResult, read_file, run_command }
import ../main { lesson_listing, saved, tops_on, with_tool }
import ../model { brick_at }
import ../pyramid { Rows }
import ../reader { read_pyramids }

test "a run saves a sheet and a key at each level, and lists them" with scenarios {
  with_tool(() => {
    expect run_command("100 60 --seed 7") == CommandResult {
      stdout: """
        Tops: 100 60
        Seed: 7
        sheets/adding.svg
        sheets/adding-key.svg
        sheets/backward.svg
        sheets/backward-key.svg
        sheets/unknown.svg
        sheets/unknown-key.svg

        """,
    }

    expect saved("sheets/adding.svg").contains(">Adding only<")
    expect saved("sheets/backward.svg").contains(">Working backward<")
    expect saved("sheets/unknown.svg").contains(">Using an unknown<")
    expect tops_on("sheets/backward.svg", 4) == [100, 60]
    expect tops_on("sheets/unknown.svg", 4) == [100, 60]
  })
}

test "with no tops, a run fills a page, and the printed seed repeats it" with scenarios {
  with_tool(() => {
    first = run_command("--rows 3")
    expect Set.of(tops_on("sheets/unknown.svg", 3)).size == 6
    seed = first.stdout.lines()[1].trim_prefix("Seed: ")
    expect run_command("--rows 3 --out again --seed {seed}").exit_code == 0
    expect saved("again/unknown.svg") == saved("sheets/unknown.svg")
  })
}

test "the tops and the seed that are printed on a sheet make its key again" with scenarios {
  with_tool(() => {
    expect run_command("--seed 1").exit_code == 0
    expect tops_on("sheets/unknown.svg", 4) == [58, 65, 69, 76]
    expect run_command("58 65 69 76 --seed 1 --out again").exit_code == 0
    expect saved("again/unknown-key.svg") == saved("sheets/unknown-key.svg")
  })
}

test "tops that don't fit go on further pages" with scenarios {
  with_tool(() => {
    expect run_command("41 42 43 44 45 --paper letter").exit_code == 0
    expect tops_on("sheets/unknown.svg", 4) == [41, 42, 43, 44]
    expect tops_on("sheets/unknown-2.svg", 4) == [45]
    expect tops_on("sheets/adding-key-2.svg", 4) == [45]
    expect saved("sheets/unknown-2.svg").contains(`width="215.9mm" height="279.4mm"`)
    expect saved("sheets/unknown-2.svg").contains(`@page { size: letter; margin: 0 }`)
  })
}

test "seed 7 picks the same six tops for three rows" with scenarios {
  with_tool(() => {
    expect run_command("--rows 3 --seed 7")
      == CommandResult { stdout: lesson_listing("19 25 38 43 44 47", 7, "sheets", 1) }
  })
}

test "a top with four digits leaves room for fewer pyramids on a page" with scenarios {
  with_tool(() => {
    expect run_command("998 999 1000 --seed 1")
      == CommandResult { stdout: lesson_listing("998 999 1000", 1, "sheets", 2) }
    expect run_command("997 998 999 --seed 1") == CommandResult {
      stdout: lesson_listing("997 998 999", 1, "sheets", 1) + "Old pages removed: 6\n",
    }
  })
}

test "the largest and smallest tops of eight rows are saved, in a new nested folder"
    with scenarios {
  with_tool(() => {
    expect run_command("1000000 163 -r 8 --seed 1 --out term/friday")
      == CommandResult { stdout: lesson_listing("1000000 163", 1, "term/friday", 2) }
  })
}

test "of three empty bricks, the one that leads to an equation is marked x" with scenarios {
  with_tool(() => {
    expect run_command("40 --rows 3 --seed 2").exit_code == 0
    [drawn] = read_pyramids(saved("sheets/unknown.svg")) else panic("there's one top")
    expect drawn.numbers[brick_at(0, 0)] == 7 and drawn.numbers[brick_at(0, 2)] == 9
    expect drawn.letters.keys() == ["x"] and drawn.letters["x"] == brick_at(0, 1)
    expect saved("sheets/unknown.svg").contains("Then use the brick marked x, and add up")
  })
}

test "a top that's too small is refused, and nothing is saved" with scenarios {
  with_tool(() => {
    expect run_command("100 7") == CommandResult {
      exit_code: 1,
      stderr: "pyramids: found no three fair puzzles with 4 rows and a top of 7: try a top of 32 or more\n",
    }

    expect read_file("sheets/adding.svg") is none
  })
}

test "a round top that leaves little room, but has fair puzzles, isn't refused" with scenarios {
  (rows, top): (Rows, Int) = each((6, 45), (7, 100), (8, 200))
  with_tool(() => {
    expect run_command("--rows {rows} {top} --seed 1").exit_code == 0
    expect tops_on("sheets/unknown.svg", rows) == [top]
  })
}

test "bad options exit with 2, and a folder that can't be made with 3" with scenarios {
  with_tool(() => {
    for arguments in ["0", "-5", "1000001", "ten", "--rows 2", "--rows 9", "--paper a3"] {
      result = run_command(arguments)
      expect result.exit_code == 2 and result.stdout == "" and result.stderr.contains("pyramids")
    }

    blocked = run_command("100 --seed 1 --out notes.txt")
    expect blocked.exit_code == 3 and blocked.stdout == "" and blocked.stderr.contains("notes.txt")
    expect run_command("--help").stdout.contains("usage")
  })
}

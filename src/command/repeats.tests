// Runs whose tops have few pyramids to go around.
import server/scenarios { CommandResult, run_command, write_file }
import ../class_list { numbered_pupils }
import ../main { class_listing, lesson_listing, saved, with_tool }
import ../model { brick_at }
import ../reader { pages_in, read_pyramids }

fn count_different_pyramids(key: Str) -> Int {
  bottoms = read_pyramids(key).map(drawn => {
    rows = drawn.numbers.count((brick, _) => brick.row == 0)
    List.filled_by(rows, place => drawn.numbers[brick_at(0, place)])
  })

  Set.of(bottoms).size
}

test "the adding sheet gets four different pyramids from four tops of 12" with scenarios {
  with_tool(() => {
    expect run_command("12 12 12 12 --seed 2").exit_code == 0
    expect count_different_pyramids(saved("sheets/adding-key.svg")) == 4
  })
}

test "each pupil in a class of 30 gets six different pyramids from six tops of 20" with scenarios {
  with_tool(() => {
    write_file("list.txt", numbered_pupils(30, "adding"))
    expect run_command("--rows 3 20 20 20 20 20 20 --class list.txt --seed 1").exit_code == 0
    expect pages_in(saved("sheets/class-key.html")).map(key => count_different_pyramids(key))
      == List.filled(30, 6)
  })
}

test "a run that can't avoid a repeat isn't refused" with scenarios {
  tops = List.filled(12, "16").join(" ")
  pupils = "40 (adding 0, backward 0, unknown 40)"
  with_tool(() => {
    write_file("full.txt", numbered_pupils(40, "unknown"))
    expect run_command("{tops} --rows 3 --class full.txt --spares --seed 1")
      == CommandResult { stdout: class_listing(tops, 1, pupils, 2, has_spares: true) }
    expect run_command("6 6 6 6 6 6 --rows 3 --seed 1") == CommandResult {
      stdout: lesson_listing("6 6 6 6 6 6", 1, "sheets", 1) + "Old pages removed: 2\n",
    }

    expect count_different_pyramids(saved("sheets/unknown-key.svg")) == 1
  })
}

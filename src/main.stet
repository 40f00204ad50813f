// The command: reads the options, and saves the pages.
import cli
import io
import system
import ./class_list { BadList, Pupil }
import ./class_set
import ./lesson
import ./maker { Top, TopTooSmall, roomy_top }
import ./page { Paper }
import ./printout { Request, pages_for_each }
import ./pyramid { Rows }
import ./saving
import ./solver { Level }

// Makes three sheets of number pyramids: adding only, working backward and using an unknown. Each
// has a worked key, and one pyramid for each TOP. With no TOP, it picks enough to fill a page.
data Options {
  tops: List<Top>,
  rows: Rows = 4,      // how tall each pyramid is
  out: cli.File?,      // the folder to save in (sheets by default)
  paper: Paper = :a4,  // the size of the page
  seed: Int?,          // repeats the puzzles of an earlier run
  class: cli.File?,    // makes a named sheet for each pupil, from lines such as "Ada, backward"
  spares: Bool,        // adds a spare sheet at each level to a class set
} where class is not none or not spares, "--spares needs --class"

Options is cli.Cli {
  tops as "TOP",
  rows as "-r --rows",
  out as "-o --out FOLDER",
  paper as "--paper",
  class as "--class LIST"
}

// A fresh seed is short, so that it's easy to copy from a printed page.
const fresh_seeds = 1_000_000

fn report_too_small(problem: TopTooSmall, is_class_set: Bool) -> u8 {
  TopTooSmall { top, rows } = problem
  reason = if is_class_set {
    "a top of {top} leaves no room for a class set with {rows} rows"
  } else {
    "found no three fair puzzles with {rows} rows and a top of {top}"
  }

  message = "{reason}: try a top of {roomy_top(rows)} or more"
  io.report(1, "pyramids: {system.unquoted_line(message)}")
}

fn print_class(pupils: [Pupil], has_spares: Bool, pages_each: Int) {
  counts = Level.all.map(level => "{level.name} {pupils.count(pupil => pupil.level == level)}")
  Console.print("Pupils: {pupils.size} ({counts.join(", ")})")
  if has_spares { Console.print("Spares: {Level.all.size}") }
  Console.print("Pages for each pupil: {pages_each}")
}

fn main() -> u8 {
  // A run that's refused removes nothing.
  claim before saving.replace_pages(_, _) {
    (lesson.prepare returned _ or class_set.prepare returned _)
      and io.read never failed
      and class_list.parse never failed
  }

  claim never uses files except [io.read, saving.replace_pages]

  options = cli.read<Options>("pyramids") catch e { return cli.report(e) }
  class = options.class.map(list => class_list.parse(io.read(list.path()))) catch e {
    return match e {
      BadList(problem) => io.report(2, "pyramids: {problem}")
      io.Error(problem) => io.report(2, "pyramids: can't read the class list: {problem}")
    }
  }

  seed = options.seed else Random.below(fresh_seeds)
  request = Request { tops: options.tops, rows: options.rows, paper: options.paper, seed }
  prepared = match class {
    none => lesson.prepare(request)
    some(pupils) => class_set.prepare(request, pupils, options.spares)
  } catch problem {
    return report_too_small(problem, is_class_set: class is not none)
  }

  folder: Path = if options.out is some(named) { named.path() } else { "sheets" }
  removed = saving.replace_pages(folder, prepared.files) catch e {
    return io.report(3, "pyramids: {e}")
  }

  Console.print("Tops: {prepared.tops.map(top => "{top}").join(" ")}")
  Console.print("Seed: {seed}")
  if class is some(pupils) {
    print_class(pupils, options.spares, pages_for_each(options.rows, prepared.tops))
  }

  for file in prepared.files { Console.print("{folder}/{file.name}") }
  if removed > 0 { Console.print("Old pages removed: {removed}") }
  0
}

// Writes out a solution for the key, with a letter for each empty brick.
import ./algebra { Algebra, Sum, Term }
import ./arithmetic { Step }
import ./pyramid { Brick }
import ./solver { Solution }

// I and O look like digits, and X like the unknown.
const alphabet = "ABCDEFGHJKLMNPQRSTUVWYZ"

pub type Voice = arithmetic | algebra | remark

pub data Line { voice: Voice, words: Text }

// The letters go in the order that the working comes to their bricks.
pub data Working { letters: Map<Brick, Text> = Map(), lines: List<Line> = [] }

pub fn Working.of(solution: Solution) -> Working {
  var working = Working {}
  for step in solution.opening { working.add_step(step) }
  if solution.algebra is some(part) { working.add_algebra(part) }
  for step in solution.closing { working.add_step(step) }
  working
}

// Returns the brick's letter, and gives it the next if it has none. After Z come A′, B′ and so on.
fn Working.letter(edit self, brick: Brick) -> Text {
  count = @letters.size
  next = "{Char(alphabet[count % alphabet.size])}{"′".repeat(count / alphabet.size)}"
  @letters.get_or_insert(brick, next)
}

fn Working.say(edit self, voice: Voice, words: Str) { @lines.push(Line { voice, words }) }

fn Working.add_step(edit self, step: Step) {
  letter = @letter(step.brick)
  sign = match step.operation {
    :add => "+"
    :subtract => "−"
  }

  @say(:arithmetic, "{letter} = {step.first} {sign} {step.second} = {step.answer()}")
}

fn Working.add_algebra(edit self, part: Algebra) {
  Algebra { unknown, sums, equation, total, x } = part
  unknown_letter = @letter(unknown)
  @say(:remark, "Stuck, so let {unknown_letter} = x.")
  for sum in sums {
    letter = @letter(sum.brick)
    @say(:algebra, "{letter} = {worked_sum(sum)}")
  }

  term = equation.term()
  @say(:algebra, "{@letters[equation.brick.left()]} + {@letters[equation.brick.right()]} = {total}")
  @say(:algebra, "{written_sum(equation)} = {total}")
  @say(:algebra, "{written(term)} = {total}")
  @say(:algebra, "{term.xs}x = {total} − {term.units} = {total - term.units}")
  @say(:algebra, "x = {total - term.units} ÷ {term.xs} = {x}")
  @say(:remark, "So {unknown_letter} = {x}.")
}

fn written(term: Term) -> Text {
  xs = if term.xs == 1 { "x" } else { "{term.xs}x" }
  if term.xs == 0 { "{term.units}" } else if term.units == 0 { xs } else { "{xs} + {term.units}" }
}

fn has_two_parts(term: Term) -> Bool { term.xs != 0 and term.units != 0 }

fn bracketed(term: Term) -> Text {
  if has_two_parts(term) { "({written(term)})" } else { written(term) }
}

fn written_sum(sum: Sum) -> Text { "{bracketed(sum.left)} + {bracketed(sum.right)}" }

// Shows the two terms before their total, unless that would only say x + 5 twice.
fn worked_sum(sum: Sum) -> Text {
  total = written(sum.term())
  if has_two_parts(sum.left) or has_two_parts(sum.right) {
    "{written_sum(sum)} = {total}"
  } else {
    total
  }
}

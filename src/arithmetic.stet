// Fills in a pyramid as a pupil would, by adding and subtracting alone.
import ./pyramid { Brick, Numbers, Pyramid, Rows, bricks, fits }

pub type Operation = add | subtract

// One line of working, which finds `brick` from the numbers in two others.
pub data Step { brick: Brick, first: Int, operation: Operation, second: Int }

pub fn Step.answer(self) -> Int {
  match @operation {
    :add => @first + @second
    :subtract => @first - @second
  }
}

pub spec fn is_true_of(step: Step, pyramid: Pyramid) -> Bool {
  step.brick.is_within(pyramid.rows)
    and pyramid.at(step.brick) == match step.operation {
      :add => step.first + step.second
      :subtract => step.first - step.second
    }
}

// How many are known, of a brick and the two beneath it. With two, a pupil can find the third.
pub spec fn known_of_three(known: Numbers, above: Brick) -> Int {
  (if known.has(above) { 1 } else { 0 })
    + (if known.has(above.left()) { 1 } else { 0 })
    + (if known.has(above.right()) { 1 } else { 0 })
}

pub spec fn has_no_step(rows: Int, known: Numbers) -> Bool {
  every above: Brick {
    if above.level > 0 and above.is_within(rows) { known_of_three(known, above) != 2 }
  }
}

// Returns the step that completes a brick and the two beneath it, if just one of them is missing.
fn step_at(known: Numbers, above: Brick) -> Step? {
  require above.level > 0
  claim (result is not none) == (known_of_three(known, above) == 2)
  claim if result is some(step) {
    every pyramid: Pyramid {
      if fits(pyramid, known) { is_true_of(step, pyramid) }
    }
  }

  match (known.get(above), known.get(above.left()), known.get(above.right())) {
    (none, some(left), some(right)) => Step {
      brick: above,
      first: left,
      operation: :add,
      second: right,
    }
    (some(sum), none, some(right)) => Step {
      brick: above.left(),
      first: sum,
      operation: :subtract,
      second: right,
    }
    (some(sum), some(left), none) => Step {
      brick: above.right(),
      first: sum,
      operation: :subtract,
      second: left,
    }
    else => none
  }
}

// Returns the lowest addition or, if there's none, the highest subtraction.
fn next_step(rows: Rows, known: Numbers) -> Step? {
  claim if result is none { has_no_step(rows, known) }
  claim if result is some(step) {
    every pyramid: Pyramid {
      if fits(pyramid, known) { is_true_of(step, pyramid) }
    }
  }

  all = bricks(rows)
  var subtraction: Step? = none
  for at, above in all {
    invariant if subtraction is none {
      every seen in all[..at] {
        if seen.level > 0 { known_of_three(known, seen) != 2 }
      }
    }

    if above.level == 0 { continue }
    step = step_at(known, above) else continue
    if step.operation is :add { return step }
    subtraction = step
  }

  subtraction
}

// Adds to `known` all that adding and subtracting can find, and returns the working.
pub fn fill_in(rows: Rows, edit known: Numbers) -> List<Step> {
  claim has_no_step(rows, known)
  claim every brick: Brick {
    if (old known).has(brick) { known.has(brick) }
  }

  claim every pyramid: Pyramid {
    if fits(pyramid, old known) {
      fits(pyramid, known) and every step in result { is_true_of(step, pyramid) }
    }
  }

  var steps = List<Step>()
  loop {
    step = next_step(rows, known) else return steps
    known[step.brick] = step.answer()
    steps.push(step)
  }
}

pub fn is_complete(rows: Rows, known: Numbers) -> Bool {
  claim result == every brick: Brick {
    if brick.is_within(rows) { known.has(brick) }
  }

  bricks(rows).all(brick => known.has(brick))
}

// Fills in a pyramid as a pupil would, by adding and subtracting alone.
import ./pyramid { Brick, Numbers, Pyramid, Rows, bricks, fits }

pub type Operation = add | subtract

// One line of working, which finds `brick` from the numbers in two others.
pub data Step { brick: Brick, first: Int, operation: Operation, second: Int }

pub fn Step.answer(self) -> Int {
  claim result == outcome(self)

  match @operation {
    :add => @first + @second
    :subtract => @first - @second
  }
}

pub spec fn outcome(step: Step) -> Int {
  match step.operation {
    :add => step.first + step.second
    :subtract => step.first - step.second
  }
}

pub spec fn is_true_of(step: Step, pyramid: Pyramid) -> Bool {
  step.brick.is_within(pyramid.rows) and pyramid.at(step.brick) == outcome(step)
}

// The numbers that a pupil has in front of them, at some point in the working.
pub type Written = SpecMap<Brick, Int>

// The step fills an empty brick, and both of its numbers are already written in the right bricks.
pub spec fn can_take(step: Step, rows: Rows, written: Written) -> Bool {
  not written.has(step.brick) and any above: Brick {
    above.row > 0 and above.is_within(rows) and match step.operation {
      :add => step.brick == above
        and written.get(above.left()) == step.first
        and written.get(above.right()) == step.second
      :subtract => written.get(above) == step.first
        and ((step.brick == above.left() and written.get(above.right()) == step.second)
          or (step.brick == above.right() and written.get(above.left()) == step.second))
    }
  }
}

// What's written once these steps have been taken.
pub spec fn after(steps: [Step], start: Written) -> Written {
  last = steps.last() else return start
  before = after(steps[..steps.size - 1], start)
  number = outcome(last)
  is_writable = Int.min_value() <= number <= Int.max_value()  // No brick holds more than 64 bits.
  if is_writable { before.with_entry(last.brick, number) } else { before }
}

// Each step uses only what was there at the start, or what an earlier step found.
pub spec fn can_follow(steps: [Step], rows: Rows, start: Written) -> Bool {
  last = steps.last() else return true
  earlier = steps[..steps.size - 1]
  can_follow(earlier, rows, start) and can_take(last, rows, after(earlier, start))
}

// These steps lead from the clues to every brick.
pub spec fn finishes(steps: [Step], rows: Rows, clues: Numbers) -> Bool {
  can_follow(steps, rows, SpecMap.of(clues)) and every brick: Brick {
    if brick.is_within(rows) { after(steps, SpecMap.of(clues)).has(brick) }
  }
}

pub spec fn only_adds(steps: [Step]) -> Bool {
  every step in steps { step.operation is :add }
}

// These two are about any steps that a pupil might take, and not just those that the key shows.
pub spec fn adding_will_do(rows: Rows, clues: Numbers) -> Bool {
  any steps: List<Step> { only_adds(steps) and finishes(steps, rows, clues) }
}

pub spec fn arithmetic_will_do(rows: Rows, clues: Numbers) -> Bool {
  any steps: List<Step> { finishes(steps, rows, clues) }
}

// How many are known, of a brick and the two beneath it. With two, a pupil can find the third.
pub spec fn known_of_three(known: Numbers, above: Brick) -> Int {
  (if known.has(above) { 1 } else { 0 })
    + (if known.has(above.left()) { 1 } else { 0 })
    + (if known.has(above.right()) { 1 } else { 0 })
}

pub spec fn has_no_step(rows: Int, known: Numbers) -> Bool {
  every above: Brick {
    if above.row > 0 and above.is_within(rows) { known_of_three(known, above) != 2 }
  }
}

spec fn can_add_at(known: Numbers, above: Brick) -> Bool {
  above.row > 0 and not known.has(above) and known.has(above.left()) and known.has(above.right())
}

spec fn has_no_addition(rows: Rows, known: Numbers) -> Bool {
  every above: Brick {
    if above.is_within(rows) { not can_add_at(known, above) }
  }
}

// If no step of the kinds that a pupil takes leads out of `reached`, they never get beyond it.
pub proof fn stays_inside(steps: [Step], rows: Rows, clues: Numbers, reached: Numbers) {
  require every brick: Brick {
    if clues.has(brick) { reached.has(brick) }
  }

  require has_no_step(rows, reached) or (only_adds(steps) and has_no_addition(rows, reached))
  require can_follow(steps, rows, SpecMap.of(clues))
  claim every brick: Brick {
    if after(steps, SpecMap.of(clues)).has(brick) { reached.has(brick) }
  }

  if not steps.is_empty() { stays_inside(steps[..steps.size - 1], rows, clues, reached) }
}

// A pupil keeps the clues, and writes only the pyramid's own numbers.
pub proof fn stays_right(steps: [Step], pyramid: Pyramid, clues: Numbers) {
  require fits(pyramid, clues) and can_follow(steps, pyramid.rows, SpecMap.of(clues))
  claim every brick: Brick {
    if clues.has(brick) { after(steps, SpecMap.of(clues)).has(brick) }
  }

  claim every brick: Brick {
    if after(steps, SpecMap.of(clues)).get(brick) is some(number) {
      brick.is_within(pyramid.rows) and pyramid.at(brick) == number
    }
  }

  if not steps.is_empty() { stays_right(steps[..steps.size - 1], pyramid, clues) }
}

// These steps lead from the clues to `reached`, and no step leads any further.
pub spec fn ends_at(steps: [Step], rows: Rows, clues: Numbers, reached: Numbers) -> Bool {
  can_follow(steps, rows, SpecMap.of(clues))
    and identical(SpecMap.of(reached), after(steps, SpecMap.of(clues)))
    and has_no_step(rows, reached)
}

// Returns the step that completes a brick and the two beneath it, if just one of them is missing.
fn step_at(known: Numbers, above: Brick) -> Step? {
  require above.row > 0
  claim (result is not none) == (known_of_three(known, above) == 2)
  claim (result is some(step) and step.operation is :add) == can_add_at(known, above)
  claim if result is some(step) {
    every rows: Rows {
      if above.is_within(rows) { can_take(step, rows, SpecMap.of(known)) }
    }
  }

  claim if result is some(step) {
    every pyramid: Pyramid {
      if fits(pyramid, known) { is_true_of(step, pyramid) }
    }
  }

  match (known.get(above), known.get(above.left()), known.get(above.right())) {
    (none, some(left), some(right)) => Step {
      brick: above,
      first: left,
      operation: :add,
      second: right,
    }
    (some(sum), none, some(right)) => Step {
      brick: above.left(),
      first: sum,
      operation: :subtract,
      second: right,
    }
    (some(sum), some(left), none) => Step {
      brick: above.right(),
      first: sum,
      operation: :subtract,
      second: left,
    }
    else => none
  }
}

// Returns the lowest addition or, if there's none, the highest subtraction.
fn next_step(rows: Rows, known: Numbers) -> Step? {
  claim if result is none { has_no_step(rows, known) }
  claim if result is some(step) and step.operation is :subtract { has_no_addition(rows, known) }
  claim if result is some(step) { can_take(step, rows, SpecMap.of(known)) }
  claim if result is some(step) {
    every pyramid: Pyramid {
      if fits(pyramid, known) { is_true_of(step, pyramid) }
    }
  }

  all = bricks(rows)
  var subtraction: Step? = none
  for at, above in all {
    invariant every seen in all[..at] { not can_add_at(known, seen) }
    invariant if subtraction is none {
      every seen in all[..at] {
        if seen.row > 0 { known_of_three(known, seen) != 2 }
      }
    }

    if above.row == 0 { continue }
    step = step_at(known, above) else continue
    if step.operation is :add { return step }
    subtraction = step
  }

  subtraction
}

// Adds to `known` all that adding and subtracting can find, and returns the working.
pub fn fill_in(rows: Rows, edit known: Numbers) -> List<Step> {
  claim has_no_step(rows, known)

  // If it leaves a brick empty, so would any other order. If it subtracts, adding alone gets stuck.
  claim if arithmetic_will_do(rows, old known) { is_complete(rows, known) }
  claim if adding_will_do(rows, old known) { only_adds(result) }

  // Each step uses only what's known by then, and nothing is filled in without a step.
  claim can_follow(result, rows, SpecMap.of(old known))
  claim identical(SpecMap.of(known), after(result, SpecMap.of(old known)))

  claim every brick: Brick {
    if (old known).has(brick) { known.has(brick) }
  }

  claim every pyramid: Pyramid {
    if fits(pyramid, old known) {
      fits(pyramid, known) and every step in result { is_true_of(step, pyramid) }
    }
  }

  var steps = List<Step>()
  loop {
    invariant identical(SpecMap.of(known), after(steps, SpecMap.of(old known)))
    invariant can_follow(steps, rows, SpecMap.of(old known))
    invariant if adding_will_do(rows, old known) { only_adds(steps) }

    step = next_step(rows, known) else {
      prove every other: List<Step> {
        if finishes(other, rows, old known) { is_complete(rows, known) }
      } by {
        stays_inside(other, rows, old known, known)
      }

      return steps
    }

    prove every other: List<Step> {
      if only_adds(other) and step.operation is :subtract { not finishes(other, rows, old known) }
    } by {
      if can_follow(other, rows, SpecMap.of(old known)) {
        stays_inside(other, rows, old known, known)
      }

      prove step.brick.is_within(rows) and not known.has(step.brick)
    }

    spec before = SpecMap.of(known)
    spec earlier = steps
    known[step.brick] = step.answer()
    steps.push(step)
    prove steps[..steps.size - 1] == earlier
    prove identical(SpecMap.of(known), before.with_entry(step.brick, outcome(step)))
    prove identical(
      after(steps, SpecMap.of(old known)),
      before.with_entry(step.brick, outcome(step)),
    )
  }
}

pub fn is_complete(rows: Rows, known: Numbers) -> Bool {
  claim result == every brick: Brick {
    if brick.is_within(rows) { known.has(brick) }
  }

  bricks(rows).all(brick => known.has(brick))
}

// Replaces the pyramids that a sheet has twice. This comes after the search and isn't part of it,
// so a seed that gave no repeats still gives the puzzles that teachers have already printed.
// A stock draws random numbers, so other seeds depend on the order in which repeats are replaced.
import ./maker { Maker, Stock, Top, is_made_for, is_question_for, is_stock_of }
import ./maker { max_sheets, shortlist_size }
import ./puzzle { Puzzle }
import ./pyramid { Pyramid, Rows }
import ./solver { Level }

// What a group of sheets needs. Their puzzles are listed by question, and then by sheet.
pub data Plan {
  levels: List<Level>,         // for each sheet
  tops: List<Top>,             // for each question
  given: List<List<Pyramid>>,  // for each question, what sheets outside the group have
}

// Each puzzle has its question's top and its sheet's level, and a pyramid that no other sheet has
// for that question.
pub spec fn follows(questions: [List<Puzzle>], plan: Plan, rows: Rows) -> Bool {
  questions.size == plan.tops.size
    and questions.size == plan.given.size
    and every at, puzzles in questions {
      is_question_for(puzzles, rows, plan.tops[at], plan.levels, plan.given[at])
    }
}

pub spec fn has_no_repeats(questions: [List<Puzzle>]) -> Bool {
  every at, puzzles in questions {
    every earlier in 0..at {
      every sheet in 0..min(puzzles.size, questions[earlier].size) {
        questions[earlier][sheet].pyramid.bottom() != puzzles[sheet].pyramid.bottom()
      }
    }
  }
}

pub fn replace_all(
  edit search: Maker,
  plan: Plan,
  take questions: List<List<Puzzle>>,
) -> List<List<Puzzle>> {
  proved require follows(questions, plan, search.rows)
  claim follows(result, plan, search.rows) and search.rows == old search.rows

  // If no sheet has a repeat, nothing changes.
  claim if has_no_repeats(old questions) {
    identical(result, old questions) and identical(search, old search)
  }

  var draft = Draft { search, plan, questions }
  loop {
    // A pyramid that one sheet gives up may be just what an earlier sheet needed.
    before = draft.replaced
    for sheet in 0..plan.levels.size { draft.mend_sheet(sheet) }
    if draft.replaced == before { break }
  }

  search = draft.search
  draft.questions
}

type Draft {
  search: Maker,
  plan: Plan,
  questions: List<List<Puzzle>>,
  stocks: Map<(Top, Level), Stock> = Map(),
  replaced: Int = 0,
}
  claim follows(@questions, @plan, @search.rows)
  claim every kind, stock in @stocks { is_stock_of(stock, @search.rows, kind.0, kind.1) }

// The bottom rows that a sheet has had so far, each with a question that has it.
type Seen = Map<List<Int>, Int>

// A repeat may take the pyramid of a later question, which then becomes the repeat. So each
// replacement removes a repeat or moves it toward the end, and they can't go on forever.
fn Draft.mend_sheet(edit self, sheet: Int) {
  claim if has_no_repeats(old @questions) { identical(self, old self) }
  claim identical(@plan, old @plan) and @search.rows == old @search.rows

  var seen = Seen()
  for at in 0..@questions.size {
    invariant if has_no_repeats(old @questions) {
      identical(self, old self) and every bottom, earlier in seen {
        0 <= earlier < at and bottom == @bottom(earlier, sheet)
      }
    }

    if seen.get(@bottom(at, sheet)) is some(first) and not @replace(at, sheet, seen) {
      // The other sheets leave nothing for this question, but they may for the first of the two.
      if not @replace(first, sheet, seen) { continue }
      seen[@bottom(first, sheet)] = first
    }

    seen[@bottom(at, sheet)] = at
  }
}

fn Draft.bottom(self, at: Int, sheet: Int) -> [Int] { @questions[at][sheet].pyramid.bottom() }

// Returns false if no pyramid is free for this sheet's question.
fn Draft.replace(edit self, at: Int, sheet: Int, seen: Seen) -> Bool {
  (top, level) = (@plan.tops[at], @plan.levels[sheet])
  if not @stocks.has((top, level)) {
    // That's more than one sheet and one question can use up between them.
    wanted = @plan.tops.count(other => other == top) + max_sheets
    @stocks[(top, level)] = @search.find_stock(top, level, wanted)
  }

  taken = @plan.given[at] + @questions[at].map(puzzle => puzzle.pyramid)
  shortlist = free_puzzles(@stocks[(top, level)], seen, taken)
  if shortlist.is_empty() { return false }
  best = @search.pick_best(shortlist)
  prove is_made_for(best, @search.rows, top, level) and not taken.has(best.pyramid)
  prove not @plan.given[at].has(best.pyramid)
  prove every puzzle in @questions[at] { puzzle.pyramid != best.pyramid }
  @questions[at][sheet] = best
  @replaced += 1
  true
}

fn free_puzzles(stock: Stock, seen: Seen, taken: [Pyramid]) -> List<Puzzle> {
  claim every puzzle in result {
    not taken.has(puzzle.pyramid) and any _, stocked in stock { identical(stocked, puzzle) }
  }

  var free = List<Puzzle>()
  for bottom, puzzle in stock {
    if not seen.has(bottom) and not taken.has(puzzle.pyramid) { free.push(puzzle) }
    if free.size == shortlist_size { break }
  }

  free
}

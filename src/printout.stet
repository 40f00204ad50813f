// What a lesson and a class set have in common, from the teacher's request to the finished files.
import ./maker { Maker, Top, roomy_top }
import ./page { Grid, Paper }
import ./pyramid { Rows }

// With no tops, a run fills one page with tops of its own.
pub data Request { tops: List<Top>, rows: Rows, paper: Paper, seed: Int }

pub data File { name: Text, contents: Text }

// The files are in the order that they're saved: each file of sheets, and then its keys.
pub data Printout { tops: List<Top>, files: List<File> }

// Takes a new search, and leaves it ready to make the puzzles for these tops.
pub fn choose_tops(edit search: Maker, request: Request) -> List<Top> {
  Request { rows, seed, .. } = request
  picked = search.any_tops(Grid.fullest(rows, roomy_top(rows)).size())
  tops = if request.tops.is_empty() { picked } else { request.tops }

  // A page doesn't say who chose its tops, so typing in the picked ones gives the same puzzles.
  // Other tops start the seed afresh, as they did on the pages that teachers have already printed.
  if tops != picked { search = Maker.new(rows, seed) }
  tops
}

pub fn grid_for(rows: Rows, tops: [Top]) -> Grid {
  largest = tops.max() else panic("there's at least one top")
  Grid.fullest(rows, largest).for_only(tops.size)
}

pub fn pages_for_each(rows: Rows, tops: [Top]) -> Int {
  tops.size.ceil_div(grid_for(rows, tops).size())
}

// What sheets and keys have in common: the paper, the heading and the places of the pyramids.
import markup
import ./drawing { Area, Style, gray, name_at_right, rule, text }
import ./pyramid { Rows }
import ./solver { Level }

pub table Paper | width: Int | height: Int {
  a4            | 2100       | 2970
  letter        | 2159       | 2794
}

pub data Theme { label: Str, color: Str, tint: Str }

pub table theme(level: Level) -> Theme {
  :adding   => Theme { label: "Adding only", color: "#1b7a4b", tint: "#d5f0df" }
  :backward => Theme { label: "Working backward", color: "#1c5fae", tint: "#d7e7fa" }
  :unknown  => Theme { label: "Using an unknown", color: "#a8430d", tint: "#fde3cc" }
}

// Every sheet of a class set looks like this, so that the class can't tell who has the easy one.
pub const class_theme = Theme { label: "Number pyramids", color: "#5b3f9e", tint: "#e6dff5" }

const margin = 150
const heading_height = 380
const gutter = 80

// A pupil's name shares its line with the page's title, if it has one.
const title_width = 550
const max_name_size = 56

// How many pyramids go across a page, and down it.
pub data Grid { across: Int, down: Int }

// The most that leave a pupil room to write numbers up to `largest`, and the key room to explain.
pub fn Grid.fullest(rows: Rows, largest: Int) -> Grid {
  Grid {
    across: if rows <= 4 and largest < 1_000 { 2 } else { 1 },
    down: match rows {
      3 => 3
      4..=6 => 2
      else => 1
    },
  }
}

pub fn Grid.size(self) -> Int { @across * @down }

// Spreads out pyramids that are too few to fill the page.
pub fn Grid.for_only(self, count: Int) -> Grid {
  across = if count <= 2 and count <= @down { 1 } else { @across }
  Grid { across, down: min(@down, count.ceil_div(across)) }
}

// Whose a page of a class set is. A spare is for whoever turns out to need it.
pub type Owner = pupil(Text) | spare(Int)

pub fn Owner.name(self) -> Text {
  match self {
    :pupil(name) => name
    :spare(number) => "Spare {number}"
  }
}

// Pages are numbered from 1. The seed is printed, so that a sheet can be matched with its key.
pub data Page {
  paper: Paper,
  rows: Rows,
  grid: Grid,
  level: Level,
  number: Int,
  seed: Int,
  owner: Owner? = none,  // only in a class set
}

pub fn Page.heading(self) -> Area {
  Area { x: margin, y: margin, width: @paper.width - 2 * margin, height: heading_height }
}

// The room for one pyramid and its working, in reading order.
pub fn Page.cell(self, index: Int) -> Area {
  top = @heading().bottom()
  step_across = (@heading().width + gutter) / @grid.across
  step_down = (@paper.height - margin - top) / @grid.down
  Area {
    x: margin + index % @grid.across * step_across,
    y: top + index / @grid.across * step_down,
    width: step_across - gutter,
    height: step_down - gutter,
  }
}

// Wraps the drawings, one for each cell, in a numbered and labeled page.
pub fn Page.finish(self, title: Str, look: Theme, heading: Html, cells: [Html]) -> Html {
  Theme { label, color, .. } = look
  area = @heading()
  var parts = [
    @top_line(if title == label { none } else { title }),  // It isn't said twice.
    text(area.x, area.y + 115, label, Style { size: 80, color, weight: :bold }),
    rule(area.x, area.y + 155, area.width, color, 6),
    heading,
  ].list()
  for index, drawing in cells {
    cell = @cell(index)
    number = (@number - 1) * @grid.size() + index + 1
    parts.push(text(cell.x, cell.y + 45, "{number})", Style { size: 48, color, weight: :bold }))
    parts.push("<g class=\"pyramid\">\n{drawing}</g>\n")
  }

  footer = "Seed {@seed} · page {@number}"
  footer_style = Style { size: 26, color: gray, anchor: :end }
  parts.push(text(area.right(), @paper.height - margin, footer, footer_style))

  // A page with an owner goes inside a class file, which has the title and the style for them all.
  head: Html = if @owner is none {
    "<title>{title}: {label}</title>\n{print_style(@paper)}\n"
  } else {
    ""
  }

  """
    <svg xmlns="http://www.w3.org/2000/svg" width="{millimeters(@paper.width)}" height="{millimeters(@paper.height)}" viewBox="0 0 {@paper.width} {@paper.height}" font-family="Arial, Helvetica, 'Liberation Sans', sans-serif">
    {head}<rect width="100%" height="100%" fill="#ffffff"/>
    {parts}</svg>

    """
}

fn Page.top_line(self, title: Str?) -> Html {
  area = @heading()
  var line: Html = "", room = area.width
  if title is some(words) {
    line.add(text(area.x, area.y + 25, words, Style { size: 38, color: gray }))
    room -= title_width
  }

  if @owner?.name() is some(name) {
    size = min(max_name_size, 100 * room / name.char_list().sum(widest))
    line.add(name_at_right(area.right(), area.y + 25, name, size))
  }

  line
}

// A percentage of the font size. An SVG can't measure text, so this is a safe guess.
fn widest(char: Char) -> Int {
  match char {
    'm' | 'w' => 85
    'a'..='z' | '0'..='9' | ' ' | '-' => 60
    '!'..='~' => 105
    else => 125
  }
}

fn millimeters(tenths: Int) -> Text { "{tenths / 10}.{tenths % 10}mm" }

// Without this, a browser prints on its own default paper, and the page may spill onto a second.
pub fn print_style(paper: Paper) -> Html {
  match paper {
    :a4 => "<style>@page \{ size: A4; margin: 0 }</style>"
    :letter => "<style>@page \{ size: letter; margin: 0 }</style>"
  }
}

// What sheets and keys have in common: the paper, the heading and the places of the pyramids.
import markup
import ./drawing { Area, Style, gray, name_at_right, rule, text }
import ./page_kind { Kind, Look, Owner, Theme }
import ./pyramid { Rows }
import ./solver { Level }

pub table Paper | width: Int | height: Int {
  a4            | 2100       | 2970
  letter        | 2159       | 2794
}

const margin = 150
const heading_height = 380
const gutter = 80

// A pupil's name shares its line with the page's title, if it has one.
const title_width = 550
const max_name_size = 56

// How many pyramids go across a page, and down it.
pub data Grid { across: Int, down: Int }

// The most that leave a pupil room to write numbers up to `largest`, and the key room to explain.
pub fn Grid.fullest(rows: Rows, largest: Int) -> Grid {
  Grid {
    across: if rows <= 4 and largest < 1_000 { 2 } else { 1 },
    down: match rows {
      3 => 3
      4..=6 => 2
      else => 1
    },
  }
}

pub fn Grid.size(self) -> Int { @across * @down }

// Spreads out pyramids that are too few to fill the page.
pub fn Grid.for_only(self, count: Int) -> Grid {
  across = if count <= 2 and count <= @down { 1 } else { @across }
  Grid { across, down: min(@down, count.ceil_div(across)) }
}

// Pages are numbered from 1. The seed is printed, so that a sheet can be matched with its key.
pub data Page {
  paper: Paper,
  rows: Rows,
  grid: Grid,
  level: Level,
  number: Int,
  seed: Int,
  owner: Owner = :anyone,
}

pub fn Page.look(self, kind: Kind) -> Look { Look.of(@owner, kind, @level) }

pub fn Page.heading(self) -> Area {
  Area { x: margin, y: margin, width: @paper.width - 2 * margin, height: heading_height }
}

// The room for one pyramid and its working, in reading order.
pub fn Page.cell(self, index: Int) -> Area {
  top = @heading().bottom()
  step_across = (@heading().width + gutter) / @grid.across
  step_down = (@paper.height - margin - top) / @grid.down
  Area {
    x: margin + index % @grid.across * step_across,
    y: top + index / @grid.across * step_down,
    width: step_across - gutter,
    height: step_down - gutter,
  }
}

// Wraps the drawings, one for each cell, in a numbered and labeled page.
pub fn Page.finish(self, look: Look, heading: Html, cells: [Html]) -> Html {
  @svg(look, [@banner(look), heading] + @numbered(cells, look.theme.color) + [@footer()])
}

fn Page.svg(self, look: Look, parts: [Html]) -> Html {
  // A class file has one title and one style for all of its pages.
  head: Html = if look.file_title is some(title) {
    "<title>{title}: {look.theme.label}</title>\n{print_style(@paper)}\n"
  } else {
    ""
  }

  """
    <svg xmlns="http://www.w3.org/2000/svg" width="{millimeters(@paper.width)}" height="{millimeters(@paper.height)}" viewBox="0 0 {@paper.width} {@paper.height}" font-family="Arial, Helvetica, 'Liberation Sans', sans-serif">
    {head}<rect width="100%" height="100%" fill="#ffffff"/>
    {parts}</svg>

    """
}

// The title, the owner's name and the label, above a rule.
fn Page.banner(self, look: Look) -> Html {
  Theme { label, color, .. } = look.theme
  area = @heading()
  Html.join([
    @top_line(look.title),
    text(area.x, area.y + 115, label, Style { size: 80, color, weight: :bold }),
    rule(area.x, area.y + 155, area.width, color, 6),
  ])
}

fn Page.top_line(self, title: Str?) -> Html {
  area = @heading()
  var line: Html = "", room = area.width
  if title is some(words) {
    line.add(text(area.x, area.y + 25, words, Style { size: 38, color: gray }))
    room -= title_width
  }

  if @owner.name() is some(name) {
    size = min(max_name_size, 100 * room / name.char_list().sum(widest))
    line.add(name_at_right(area.right(), area.y + 25, name, size))
  }

  line
}

// The questions' numbers go on from the page before.
fn Page.numbered(self, cells: [Html], color: Str) -> List<Html> {
  var parts = List<Html>()
  for index, drawing in cells {
    cell = @cell(index)
    number = (@number - 1) * @grid.size() + index + 1
    parts.push(text(cell.x, cell.y + 45, "{number})", Style { size: 48, color, weight: :bold }))
    parts.push("<g class=\"pyramid\">\n{drawing}</g>\n")
  }

  parts
}

// An old page is known by its footer, so this has to be the last thing that's drawn.
fn Page.footer(self) -> Html {
  style = Style { size: 26, color: gray, anchor: :end }
  text(@heading().right(), @paper.height - margin, "Seed {@seed} · page {@number}", style)
}

// A percentage of the font size. An SVG can't measure text, so this is a safe guess.
fn widest(char: Char) -> Int {
  match char {
    'm' | 'w' => 85
    'a'..='z' | '0'..='9' | ' ' | '-' => 60
    '!'..='~' => 105
    else => 125
  }
}

fn millimeters(tenths: Int) -> Text { "{tenths / 10}.{tenths % 10}mm" }

// Without this, a browser prints on its own default paper, and the page may spill onto a second.
pub fn print_style(paper: Paper) -> Html {
  match paper {
    :a4 => "<style>@page \{ size: A4; margin: 0 }</style>"
    :letter => "<style>@page \{ size: letter; margin: 0 }</style>"
  }
}

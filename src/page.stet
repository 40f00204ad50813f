// What sheets and keys have in common: the paper, the heading and the places of the pyramids.
import markup
import ./drawing { Area, Style, gray, rule, text }
import ./pyramid { Rows }
import ./solver { Method }

pub table Paper | width: Int | height: Int {
  a4            | 2100       | 2970
  letter        | 2159       | 2794
}

pub data Theme { label: Str, color: Str, tint: Str }

pub table theme(method: Method) -> Theme {
  :adding   => Theme { label: "Adding only", color: "#1b7a4b", tint: "#d5f0df" }
  :backward => Theme { label: "Working backward", color: "#1c5fae", tint: "#d7e7fa" }
  :unknown  => Theme { label: "Using an unknown", color: "#a8430d", tint: "#fde3cc" }
}

const margin = 150
const heading_height = 380
const gutter = 80

// How many pyramids go across a page, and down it.
pub data Grid { across: Int, down: Int }

// The most that leave a pupil room to write numbers up to `largest`, and the key room to explain.
pub fn Grid.fullest(rows: Rows, largest: Int) -> Grid {
  Grid {
    across: if rows <= 4 and largest < 1_000 { 2 } else { 1 },
    down: match rows {
      3 => 3
      4..=6 => 2
      else => 1
    },
  }
}

pub fn Grid.size(self) -> Int { @across * @down }

// Spreads out pyramids that are too few to fill the page.
pub fn Grid.for_only(self, count: Int) -> Grid {
  across = if count <= 2 and count <= @down { 1 } else { @across }
  Grid { across, down: min(@down, count.ceil_div(across)) }
}

// Pages are numbered from 1. The seed is printed, so that a sheet can be matched with its key.
pub data Page { paper: Paper, rows: Rows, grid: Grid, method: Method, number: Int, seed: Int }

pub fn Page.heading(self) -> Area {
  Area { x: margin, y: margin, width: @paper.width - 2 * margin, height: heading_height }
}

// The room for one pyramid and its working, in reading order.
pub fn Page.cell(self, index: Int) -> Area {
  top = @heading().bottom()
  step_across = (@heading().width + gutter) / @grid.across
  step_down = (@paper.height - margin - top) / @grid.down
  Area {
    x: margin + index % @grid.across * step_across,
    y: top + index / @grid.across * step_down,
    width: step_across - gutter,
    height: step_down - gutter,
  }
}

// Wraps the drawings, one for each cell, in a numbered and labeled page.
pub fn Page.finish(self, title: Str, heading: Html, cells: [Html]) -> Text {
  Theme { label, color, .. } = theme(@method)
  area = @heading()
  var parts = [
    text(area.x, area.y + 25, title, Style { size: 38, color: gray }),
    text(area.x, area.y + 115, label, Style { size: 80, color, weight: :bold }),
    rule(area.x, area.y + 155, area.width, color, 6),
    heading,
  ].list()
  for index, drawing in cells {
    cell = @cell(index)
    number = (@number - 1) * @grid.size() + index + 1
    parts.push(text(cell.x, cell.y + 45, "{number})", Style { size: 48, color, weight: :bold }))
    parts.push("<g class=\"pyramid\">\n{drawing}</g>\n")
  }

  footer = "Seed {@seed} · page {@number}"
  footer_style = Style { size: 26, color: gray, anchor: :end }
  parts.push(text(area.right(), @paper.height - margin, footer, footer_style))
  svg: Html = """
    <svg xmlns="http://www.w3.org/2000/svg" width="{millimeters(@paper.width)}" height="{millimeters(@paper.height)}" viewBox="0 0 {@paper.width} {@paper.height}" font-family="Arial, Helvetica, 'Liberation Sans', sans-serif">
    <title>{title}: {label}</title>
    {print_style(@paper)}
    <rect width="100%" height="100%" fill="#ffffff"/>
    {parts}</svg>

    """
  svg.xml()
}

fn millimeters(tenths: Int) -> Text { "{tenths / 10}.{tenths % 10}mm" }

// Without this, a browser prints on its own default paper, and the page may spill onto a second.
fn print_style(paper: Paper) -> Html {
  match paper {
    :a4 => "<style>@page \{ size: A4; margin: 0 }</style>"
    :letter => "<style>@page \{ size: letter; margin: 0 }</style>"
  }
}

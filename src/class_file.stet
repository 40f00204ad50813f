// Binds a class's pages into one HTML file, which prints each on its own side of paper, and tells
// such a file from a teacher's own.
import markup
import ./page { Paper, print_style }
import ./page_file { has_only_known_tags }
import ./page_kind { Kind }

pub fn name(kind: Kind) -> Text { "class{kind.infix}.html" }

// Returns none if no class file is ever given this name.
pub fn named(file_name: Str) -> Kind? { Kind.all.first_where(kind => name(kind) == file_name) }

// Teachers' folders hold files that begin this way, so it mustn't change.
pub fn opening(kind: Kind) -> Html {
  "<!doctype html>\n<meta charset=\"utf-8\">\n<title>{kind.title}: class set</title>\n"
}

// `pre` keeps the spaces in a name. The breaks go between pages, so that no blank one follows.
const style: Html = """
  <style>
  body \{ margin: 0 }
  svg \{ display: block; margin: auto }
  svg + svg \{ break-before: page }
  text \{ white-space: pre }
  @media screen \{ svg \{ outline: 1px solid #d3d8de } }
  </style>
  """

pub fn bind(kind: Kind, paper: Paper, pages: [Html]) -> Text {
  html: Html = """
    {opening(kind)}{print_style(paper)}
    {style}
    <body>
    {pages}</body>

    """
  html.into_text()
}

// Whether this is the class file, from any run. One that a teacher has added to is their own.
pub fn is_bound_in(kind: Kind, html: Str) -> Bool {
  rest = html.strip_prefix(opening(kind).text()) else return false
  (styles, some(body)) = rest.cut_text("<body>\n") else return false
  pages = body.strip_suffix("</svg>\n</body>\n") else return false
  has_only_known_tags(styles) and pages.split_text("</svg>\n").all(is_pupils_page)
}

// The footer is the last thing that's drawn.
fn is_pupils_page(svg: Str) -> Bool {
  drawn = svg.strip_suffix("</text>\n") else return false
  svg.starts_with("<svg ")
    and drawn.cut_last(' ').0.ends_with(" · page")
    and has_only_known_tags(svg)
}

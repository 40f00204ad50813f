// Binds a class's pages into one HTML file, which prints each on its own side of paper.
import markup
import ./page { Paper, print_style }
import ./page_file { Kind }

pub fn name(kind: Kind) -> Text { "class{kind.infix}.html" }

// `pre` keeps the spaces in a name. The breaks go between pages, so that no blank one follows.
const style: Html = """
  <style>
  body \{ margin: 0 }
  svg \{ display: block; margin: auto }
  svg + svg \{ break-before: page }
  text \{ white-space: pre }
  @media screen \{ svg \{ outline: 1px solid #d3d8de } }
  </style>
  """

pub fn bind(kind: Kind, paper: Paper, pages: [Html]) -> Text {
  html: Html = """
    <!doctype html>
    <meta charset="utf-8">
    <title>{kind.title}: class set</title>
    {print_style(paper)}
    {style}
    <body>
    {pages}</body>

    """
  html.into_text()
}

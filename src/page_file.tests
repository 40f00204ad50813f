import ./lesson
import ./maker { Top, roomy_top }
import ./page { Paper }
import ./printout { Request }
import ./pyramid { Rows }

// These were saved before sheets had a mark. Never make them again: they stand for what's already
// in teachers' folders.
const earlier_sheet: [u8] = embed "earlier_pages/unknown-2.svg"
const earlier_key: [u8] = embed "earlier_pages/unknown-key-2.svg"

fn is_page(name: Str, svg: [u8]) -> Bool {
  PageFile.named(name) is some(file) and file.is_drawn_in(svg.utf8_lossy())
}

test "each page of a lesson is known under its own name, and under no other" (
  rows: Rows,
  top: Top,
  paper: Paper,
  seed: Int,
) {
  tops: List<Top> = List.filled(3, max(top, roomy_top(rows)))
  files = lesson.prepare(Request { tops, rows, paper, seed }).files
  for file in files {
    for other in files {
      expect is_page(other.name, file.contents) == (other.name == file.name)
    }
  }
}

test "a page from an earlier release is known" {
  expect is_page("unknown-2.svg", earlier_sheet) and is_page("unknown-key-2.svg", earlier_key)
}

test "a renamed page isn't known, however close the name" {
  name = each(
    "unknown.svg",
    "unknown-02.svg",
    "unknown-+2.svg",
    "unknown--2.svg",
    "unknown-12.svg",
    "unknown-2026.svg",
    "Unknown-2.svg",
    "unknown-2.SVG",
    "unknown-2",
    "unknown-2.svg.bak",
    "my-unknown-2.svg",
    "unknown-2-2.svg",
    "unknown-99999999999999999999.svg",
    "",
  )
  expect not is_page(name, earlier_sheet)
}

test "a page that a teacher has drawn on, or saved from a drawing program, isn't known" {
  (before, after) = each(
    ("</svg>", `<text x="10" y="20">Well done</text></svg>`),
    ("</g>", `<circle cx="90" cy="90" r="40"/></g>`),
    ("<title>", "<!-- For Ann -->\n<title>"),
    ("<svg ", "<?xml version=\"1.0\"?>\n<svg "),
    ("<g class", `<g transform="scale(2)" class`),
  )
  expect not is_page("unknown-2.svg", earlier_sheet.replace(before, after))
}

test "an empty file, a part of a page, or any other text isn't a page" (other: Text) {
  expect not is_page("unknown-2.svg", other)
  expect not is_page("unknown-2.svg", earlier_sheet[..other.size % earlier_sheet.size])
}

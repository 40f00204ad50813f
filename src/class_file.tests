import ./class_list { Pupil }
import ./class_set
import ./page_file { PageFile }
import ./printout { Printout, Request, pairs_in }
import ./reader { pages_in }
import ./solver { Level }

fn set_for(pupil: Str, level: Level, paper: Paper, seed: Int) -> Printout {
  pupils = [Pupil { name: pupil, level }, Pupil { name: "Zoë", level: :unknown }]
  request = Request { tops: [1000, 2000, 3000], rows: 4, paper, seed }
  class_set.prepare(request, pupils)
}

const sample = pairs_in(set_for("Ada", :adding, :a4, seed: 1))[0]

fn is_class_file(file_name: Str, html: [u8]) -> Bool {
  named(file_name) is some(kind) and is_bound_in(kind, html.utf8_lossy())
}

fn check_known(made: Printout) {
  [sheet, key] = made.files else panic("there are two files")
  expect is_class_file(sheet.name, sheet.contents) and is_class_file(key.name, key.contents)
  expect not is_class_file(sheet.name, key.contents) and not is_class_file(key.name, sheet.contents)
}

// Never make these again: they stand for what's already in teachers' folders.
const earlier_sheets: [u8] = embed "earlier_pages/class.html"
const earlier_keys: [u8] = embed "earlier_pages/class-key.html"

test "each class file is known under its own name, and not under the other's" (
  pupil: Text,
  level: Level,
  paper: Paper,
  seed: Int,
) {
  check_known(set_for("A{pupil}", level, paper, seed))
}

test "the files of a set with spares are known" {
  request = Request { tops: [1000, 2000, 3000], rows: 4, paper: :a4, seed: 1 }
  pupils = [Pupil { name: "Ada", level: :adding }]
  check_known(class_set.prepare(request, pupils, has_spares: true))
}

test "a set with a name that looks like markup is known" {
  pupil = each("<body>", "</svg>", `"><circle r="9"/>`, "a > b", `5" & 6'`, "Seed 1 · page 2")
  check_known(set_for(pupil, :backward, :a4, seed: -1))
}

test "a set with a right-to-left name is known" {
  check_known(set_for("נועה כ.", :adding, :a4, seed: 1))
}

test "the files of the first release that made class sets are known" {
  expect is_class_file("class.html", earlier_sheets)
  expect is_class_file("class-key.html", earlier_keys)
}

test "a renamed class file isn't known" {
  file_name = each("class-2.html", "Class.html", "class.htm", "class.html.bak", "class.svg", "")
  expect not is_class_file(file_name, sample.sheet.contents)
}

test "a class file that a teacher has added to, or saved from a browser, isn't known" {
  (before, after) = each(
    ("<body>\n", "<body>\n<h1>7B</h1>\n"),
    ("<body>\n", "<body>\nGood luck\n"),
    ("<body>\n", "<script>print()</script>\n<body>\n"),
    ("</g>", `<circle cx="90" cy="90" r="40"/></g>`),
    ("</svg>\n<svg", "</svg>\n<p>Well done</p>\n<svg"),
    ("</svg>", "<g class=\"mine\">\n</g>\n</svg>"),
    ("</body>", "<p>Homework</p></body>"),
    ("</body>\n", "</body>\n<!-- For Ann -->\n"),
    ("<!doctype html>", "<!DOCTYPE html><html>"),
  )
  expect not is_class_file("class.html", sample.sheet.contents.replace(before, after))
}

test "an empty file, a part of a class file, or any other text isn't a class file" (
  other: Text,
  at: Size,
) {
  html = sample.sheet.contents.bytes
  expect not is_class_file("class.html", other)
  expect not is_class_file("class.html", html[..at % html.size])
}

test "a pupil's key that a teacher has cut out isn't taken for a lesson's page" {
  file = PageFile { level: :adding, kind: :key, number: 1 }
  expect not file.is_drawn_in(pages_in(sample.key.contents)[0])
}

pub fn numbered_pupils(count: Size, level: Str = "adding") -> Text {
  List.filled_by(count, at => "Pupil {at + 1}, {level}\n").join("")
}

fn exported(cell: Str) -> Text { "\"{cell.replace(`"`, `""`)}\"" }

table Piece | text: Str {
  word      | "Ada"
  long_word | "Maximiliana Wolkowiak-Featherstonehaug"
  quote     | `"`
  space     | " "
  comma     | ","
}

fn outcome(list: Str) -> Text {
  { "{parse(list)}" } catch problem { "{problem}" }
}

// Lines

test "a spreadsheet's export is read in order" {
  export = "\u{feff}Name,Level\r\n\"Okafor, Ada\",Backward\r\n\r\n  李明 , \"ADDING\" \r\n,\r\n"
    + "Tom & <Jo>,unknown"
  expect parse(export) == [
    Pupil { name: "Okafor, Ada", level: :backward },
    Pupil { name: "李明", level: :adding },
    Pupil { name: "Tom & <Jo>", level: :unknown },
  ]
}

test "only the first line that isn't blank can be a heading" {
  expect parse("\n\n,\"LEVEL\"\nLevel, adding").size == 1
  expect parse("Name, level\nName, level\nAda, adding") fails :bad_line(2, :no_level)
}

test "a class has from 1 to 40 pupils" {
  expect parse(each("", "\u{feff}", " \r\n\n", "Name, Level\n")) fails :no_pupils
  expect parse("Name, Level\n{numbered_pupils(40)}\n").size == 40
  expect parse("Name, Level\n{numbered_pupils(41)}") fails :bad_line(42, :too_many)
}

test "the first bad line is reported, counting every line" {
  (line, fault): (Str, Fault) = each(
    ("Ben", :no_level),
    ("adding", :no_level),
    ("Ben,", :no_level),
    ("Ben, hard", :no_level),
    ("Ben, adding,", :no_level),
    ("Name, level", :no_level),
    (", adding", :no_name),
    (` " " , adding`, :no_name),
    ("B\ten, adding", :control_char),
    ("Ben\u{0}, adding", :control_char),
    ("Ben\u{7f}, adding", :control_char),
    ("\u{9b}Ben, adding", :control_char),
    ("Ben, adding\rCy, adding", :control_char),
    (`"Ada" , backward`, :repeated_name),
  )
  list = concat(["\nName, Level\nAda, adding\n \r\n{line}\nDev, hard\n", [0xff]])
  expect parse(list) fails :bad_line(number, found) and number == 5 and found == fault
}

test "a line that isn't UTF-8 is reported by its number" {
  expect parse(concat(["Ada, adding\nZo", [0xeb], ", adding"])) fails :bad_line(2, :not_utf8)
}

test "any bytes at all are read or refused" (list: List<u8>) {
  _ = parse(list) catch _ {}
}

// Names

test "a name has up to 40 characters, however many bytes they take" {
  letter = each("a", "é", "李", "𠮷")
  expect parse("\"{letter.repeat(40)}\", adding")[0].name == letter.repeat(40)
  expect parse("{letter.repeat(41)}, adding") fails :bad_line(1, :long_name)
}

test "names that are nearly alike are different pupils" {
  expect parse("Ada, adding\nada, adding\nAda O, adding\nAda  O, adding").size == 4
}

// Quotes

test "only the spaces and quotes around a name are dropped" {
  (line, name) = each(
    ("\u{feff}Ada,adding", "Ada"),
    (` " Ada  Okafor " , adding`, "Ada  Okafor"),
    ("\u{3000}李明\u{a0},\tadding", "李明"),
    (`"Ada Okafor, adding"`, "Ada Okafor"),
    (`Robert "Bob", adding`, `Robert "Bob"`),
    (`"Bob" Smith, adding`, `"Bob" Smith`),
    (`"Robert ""Bob""",adding`, `Robert "Bob"`),
    ("O'Neil, unknown, adding", "O'Neil, unknown"),
    ("علی\u{200c}رضا, adding", "علی\u{200c}رضا"),
  )
  expect parse(line) == [Pupil { name, level: :adding }]
}

test "any name that a spreadsheet quotes comes back as written" (middle: Text, level: Level) {
  chars = middle.char_list().filter(char => Int(char) is 0x20..=0x7e | 0xa0..=0x10ffff)
  name = "A{chars.first_items(38).map(char => "{char}").join("")}z"
  expect parse("\"{name.replace(`"`, `""`)}\",{level.name}\r\n") == [Pupil { name, level }]
}

test "a name with quotes in its middle survives a one-column export" {
  expect parse(`"Robert ""Bob"" Smith, adding"`)
    == [Pupil { name: `Robert "Bob" Smith`, level: :adding }]
}

test "a typed name that begins and ends with different quoted words keeps its quotes" {
  expect parse(`"Bob" Smith "Jr", adding`) == [Pupil { name: `"Bob" Smith "Jr"`, level: :adding }]
}

test "a line that's one quoted cell is read, skipped or refused just as its contents are" (
  pieces: List<Piece>,
) {
  ending = each("", ", adding", `, "adding"`, `, adding"`, ", Level")
  typed = pieces.map(piece => piece.text).join("") + ending
  expect outcome("{exported(typed)}\r\nAda, unknown") == outcome("{typed}\r\nAda, unknown")
}

test "a name keeps its quoted words, whether it's typed or exported in one column or two" {
  words = List.filled_by(each(2..=4), _ => each("Ada", `"Bob"`, `"Big Al"`, `"Jr",`))
  name = words.join(" ")
  for line in ["{name}, adding", exported("{name}, adding"), "{exported(name)},adding"] {
    expect parse(line) == [Pupil { name, level: :adding }]
  }
}
